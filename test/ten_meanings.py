#!/usr/bin/env python3
"""2,000 residents join the built server, and each draws one of ten columns for all twelve names."""
import socket
from concurrent.futures import ThreadPoolExecutor

from running_server import joined, serving, skip
from town import Town, answer, squares

NAMES = [f"Ward {number}" for number in range(12)]
COLUMNS = [f"{letter}1:{letter}12" for letter in "ABCDEFGHIJ"]


def take_part(survey_id, number):
    resident = joined(number, f"127.0.1.{number % 100 + 1}")  # Only 600 an hour may join from one address.
    for name in NAMES:
        answer(resident, survey_id, name, COLUMNS[number % 10])
    resident.connection.close()


def run_survey(town):
    id = town.opened(town.draft("Columns", size=(12, 12), landmarks={"A1": "Well"}, names=NAMES))
    with ThreadPoolExecutor(4) as pool:
        list(pool.map(lambda number: take_part(id, number), range(2000)))
    copy_id = town.copy_of(town.closed(id))
    return town.admin.call("results/findings", id=id), town.admin.call("originals/cores", id=copy_id)


def main():
    try:
        socket.create_server(("127.0.1.1", 0)).close()
    except OSError:
        skip("this machine has only one loopback address")

    with serving():
        findings, earlier_cores = run_survey(Town())

    assert [found["name"] for found in findings] == NAMES
    assert earlier_cores == [{"name": name, "squares": []} for name in NAMES], earlier_cores
    for found in findings:
        assert found["meanings"] == [
            {"start": column[0], "heart": column, "counted": {"answered": 200, "counts": [[square, 200] for square in column]}}
            for column in map(squares, COLUMNS)
        ], found


main()
