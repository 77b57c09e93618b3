"""Lets a script go on after a fault, so that one run reports all that's wrong with a page."""
import contextlib

found = None


def note(fault):
    assert found is not None, f"nothing would report this: {fault}"
    found.append(fault)


@contextlib.contextmanager
def reported():
    """Fails at the end if any fault was noted."""
    global found
    found = []
    yield
    noted, found = found, None
    assert not noted, f"{len(noted)} faults, beginning with:\n" + "\n".join(noted[:20])
