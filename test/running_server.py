"""Starts the built server for a script, and signs people in to it."""
import collections
import contextlib
import http.client
import json
import os
import queue
import re
import subprocess
import threading
import time

PORT = int(os.environ["PORT"])
EMAIL, PASSWORD = "admin@example.com", "a-long-enough-password"
inboxes = collections.defaultdict(queue.Queue)


class Browser:
    def __init__(self, address="127.0.0.1"):
        self.connection = http.client.HTTPConnection("127.0.0.1", PORT, timeout=60, source_address=(address, 0))
        self.cookie, self.last_used = "", 0

    def call(self, export, **arguments):
        if time.monotonic() - self.last_used > 1:
            self.connection.close()  # The server drops one that's idle for long, and it opens again by itself.
        headers = {"content-type": "application/json", "origin": f"http://127.0.0.1:{PORT}", "cookie": self.cookie}
        self.connection.request("POST", f"/_calls/{export}", json.dumps(arguments).encode(), headers)
        reply = self.connection.getresponse()
        body, self.last_used = reply.read(), time.monotonic()
        assert reply.status == 200, f"{export} got {reply.status}: {body.decode()}"
        self.cookie = reply.getheader("set-cookie", self.cookie).split(";")[0]
        return json.loads(body)


def deliver_mail(log):
    """With SMTP=log, the server prints each mail's address and then its code."""
    address = None
    for line in log:
        if named := re.search(r'not sent, to "(.+?)"', line):
            address = named[1]
        if address and (code := re.search(r"\b\w{4}-\w{4}-\w{4}\b", line)):
            inboxes[address].put(code[0])
            address = None


def signed_in_admin():
    admin = Browser()
    admin.call("account/sign_in", email=EMAIL, password=PASSWORD)
    return admin


def joined(number, address="127.0.0.1"):
    return joined_as("Resident", f"resident{number}@example.com", address)


def joined_as(name, email, address="127.0.0.1"):
    resident, (owner, domain) = Browser(address), email.split("@")
    inbox = inboxes[f"{owner}@{domain.encode('idna').decode()}"]
    resident.call("account/join", name=name, email=email, password=PASSWORD)
    resident.call("account/join", name=name, email=email, password=PASSWORD, code=inbox.get(timeout=60))
    return resident


def wait_until_healthy():
    for _ in range(300):
        with contextlib.suppress(OSError), contextlib.closing(Browser().connection) as connection:
            connection.request("GET", "/healthz")
            if connection.getresponse().status == 200:
                return
        time.sleep(0.1)
    raise SystemExit("the server didn't start")


@contextlib.contextmanager
def serving():
    """The server is killed at the end, and a later one starts on the data that it saved."""
    settings = {**os.environ, "ADMIN_EMAIL": EMAIL, "ADMIN_PASSWORD": PASSWORD, "SMTP": "log"}
    server = subprocess.Popen([os.environ["PROGRAM"]], env=settings, stdout=subprocess.PIPE, stderr=subprocess.STDOUT, text=True)
    threading.Thread(target=deliver_mail, args=(server.stdout,), daemon=True).start()
    try:
        wait_until_healthy()
        yield
    finally:
        server.kill()
        server.wait()


def skip(reason):
    with open(os.environ["SKIP_FILE"], "w") as file:
        file.write(reason)
    raise SystemExit(0)
