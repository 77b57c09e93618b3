"""An admin and some residents, who take surveys through the running server."""
from running_server import joined, signed_in_admin


def squares(names):
    """Reads names and rectangles, such as "A1 B1:C3"."""
    found = []
    for word in names.split():
        first, last = word.split(":")[0], word.split(":")[-1]
        for row in range(int(first[1:]) - 1, int(last[1:])):
            found += [{"column": column, "row": row} for column in range(ord(first[0]) - 65, ord(last[0]) - 64)]
    return found


def answer(resident, id, name, patch, replacing=None):
    seen = replacing and {"drawn": squares(replacing)}
    resident.call("answers/save", id=id, name=name, seen=seen, reply={"drawn": squares(patch)})


class Town:
    """Each method returns its survey's id."""

    def __init__(self, residents=0):
        self.admin, self.residents = signed_in_admin(), [joined(number) for number in range(residents)]

    def draft(self, title, start="blank", size=None, ground={}, landmarks={}, names=()):
        """Its arguments look like size=(12, 6), ground={"park": "C1:D6"} and landmarks={"A1 C1": "Well"}."""
        id = self.admin.call("surveys/create", start=start, title=title)
        if size:
            was = self.admin.call("surveys/get", id=id)["plan"]["grid"]
            self.admin.call("setup/resize", id=id, change={"was": was, "now": {"columns": size[0], "rows": size[1]}})
        for kind, area in ground.items():
            self.admin.call("setup/paint", id=id, squares=squares(area), ground=kind)
        for area, label in landmarks.items():
            for square in squares(area):
                self.admin.call("setup/set_landmark", id=id, square=square, change={"was": None, "now": {"label": label}})
        for name in names:
            self.admin.call("setup/add_name", id=id, name=name)
        return id

    def example(self, title="Millbrook", size=None):
        return self.draft(title, start="example", size=size)

    def copy_of(self, id):
        return self.draft("Again", start={"copy_of": id})

    def opened(self, id):
        self.admin.call("surveys/open", id=id, seen=self.admin.call("surveys/get", id=id)["plan"])
        return id

    def closed(self, id):
        self.admin.call("closing/close", id=id, seen={"open": None})
        return id

    def closed_with(self, id, answers):
        """Opens the draft, takes each name's answers from different residents, and closes it."""
        self.opened(id)
        for name, patches in answers.items():
            for resident, patch in zip(self.residents, patches):
                answer(resident, id, name, patch)
        return self.closed(id)
