"""An admin and some residents, who take surveys through the running server."""
from running_server import joined, signed_in_admin


def squares(names):
    """Reads names and rectangles, such as "A1 B1:C3"."""
    found = []
    for word in names.split():
        first, last = word.split(":")[0], word.split(":")[-1]
        for row in range(int(first[1:]) - 1, int(last[1:])):
            found += [{"column": column, "row": row} for column in range(ord(first[0]) - 65, ord(last[0]) - 64)]
    return found


class Town:
    def __init__(self, residents):
        self.admin, self.residents = signed_in_admin(), [joined(number) for number in range(residents)]
        for person in [self.admin, *self.residents]:
            person.connection.close()  # It would be idle for too long, and opens again by itself.

    def opened(self, id):
        self.admin.call("surveys/open", id=id, seen=self.admin.call("surveys/get", id=id)["plan"])
        self.admin.connection.close()
        return id

    def closed_with(self, id, answers):
        """Opens the draft, takes each name's answers from different residents, and closes it."""
        self.opened(id)
        for name, patches in answers.items():
            for resident, patch in zip(self.residents, patches):
                resident.call("answers/save", id=id, name=name, seen=None, reply={"drawn": squares(patch)})
                resident.connection.close()
        self.admin.call("closing/close", id=id, seen={"open": None})
        self.admin.connection.close()
        return id
