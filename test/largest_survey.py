#!/usr/bin/env python3
"""Takes the largest survey through the built server, which is killed before the results are read."""
from running_server import serving, signed_in_admin
from town import Town, answer, squares

NAMES = [f"{number:02}" + "🏘" * 38 for number in range(12)]
SQUARES = squares("A1:L12")


def run_survey(town):
    id = town.opened(town.draft("Everywhere", size=(12, 12), ground={"water": "A1:L12"}, landmarks={"A1:L1 A2:H2": "🏰" * 20}, names=NAMES))
    for name in NAMES:
        answer(town.admin, id, name, "B1:L1 A2:L12")
        answer(town.admin, id, name, "A1:L12", replacing="B1:L1 A2:L12")
    return town.closed(id)


def main():
    with serving():
        survey_id = run_survey(Town())
    with serving():
        findings = signed_in_admin().call("results/findings", id=survey_id)
    assert [found["name"] for found in findings] == NAMES
    for found in findings:
        assert found["overall"] == {"answered": 1, "counts": [[square, 1] for square in SQUARES]}, found
        assert found["meanings"] == [{"start": SQUARES[0], "heart": SQUARES, "counted": found["overall"]}], found

    with serving():
        copy_id = Town().copy_of(survey_id)
    with serving():
        admin = signed_in_admin()
        original, cores = admin.call("originals/get", id=copy_id), admin.call("originals/cores", id=copy_id)
    assert original == {"id": survey_id, "title": "Everywhere"}, original
    assert cores == [{"name": name, "squares": SQUARES} for name in NAMES], cores


main()
