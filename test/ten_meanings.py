#!/usr/bin/env python3
"""2,000 residents join the built server, and each draws one of ten columns for all twelve names."""
import socket
from concurrent.futures import ThreadPoolExecutor

from running_server import joined, serving, signed_in_admin, skip

NAMES = [f"Ward {number}" for number in range(12)]


def column(number):
    return [{"column": number, "row": row} for row in range(12)]


def take_part(survey_id, number):
    resident = joined(number, f"127.0.1.{number % 100 + 1}")  # Only 600 an hour may join from one address.
    for name in NAMES:
        resident.call("answers/save", id=survey_id, name=name, seen=None, reply={"drawn": column(number % 10)})
    resident.connection.close()


def run_survey():
    admin = signed_in_admin()
    id = admin.call("surveys/create", start="blank", title="Columns")
    admin.call("setup/resize", id=id, change={"was": {"columns": 8, "rows": 6}, "now": {"columns": 12, "rows": 12}})
    admin.call("setup/set_landmark", id=id, square=column(0)[0], change={"was": None, "now": {"label": "Well"}})
    for name in NAMES:
        admin.call("setup/add_name", id=id, name=name)
    admin.call("surveys/open", id=id, seen=admin.call("surveys/get", id=id)["plan"])
    with ThreadPoolExecutor(4) as pool:
        list(pool.map(lambda number: take_part(id, number), range(2000)))
    admin = signed_in_admin()
    admin.call("closing/close", id=id, seen={"open": None})
    copy_id = admin.call("surveys/create", start={"copy_of": id}, title="Again")
    return admin.call("results/findings", id=id), admin.call("originals/cores", id=copy_id)


try:
    socket.create_server(("127.0.1.1", 0)).close()
except OSError:
    skip("this machine has only one loopback address")

with serving():
    findings, earlier_cores = run_survey()

assert [found["name"] for found in findings] == NAMES
assert earlier_cores == [{"name": name, "squares": []} for name in NAMES], earlier_cores
for found in findings:
    assert found["meanings"] == [
        {"start": squares[0], "heart": squares, "counted": {"answered": 200, "counts": [[square, 200] for square in squares]}}
        for squares in map(column, range(10))
    ], found
