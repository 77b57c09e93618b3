#!/usr/bin/env python3
"""Takes the largest survey through the built server, which is killed before the results are read."""
import http.cookiejar
import json
import os
import subprocess
import time
import urllib.error
import urllib.request

URL = os.environ["URL"].rstrip("/")
EMAIL, PASSWORD = "admin@example.com", "a-long-enough-password"
NAMES = [f"{number:02}" + "🏘" * 38 for number in range(12)]
SQUARES = [{"column": column, "row": row} for row in range(12) for column in range(12)]
browser = urllib.request.build_opener(
    urllib.request.ProxyHandler({}), urllib.request.HTTPCookieProcessor(http.cookiejar.CookieJar())
)


def call(export, **arguments):
    headers = {"content-type": "application/json", "origin": URL}
    request = urllib.request.Request(f"{URL}/_calls/{export}", json.dumps(arguments).encode(), headers)
    try:
        return json.load(browser.open(request, timeout=30))
    except urllib.error.HTTPError as refusal:
        raise SystemExit(f"{export} got {refusal.code}: {refusal.read().decode()}")


def wait_for_server():
    for _ in range(300):
        try:
            return browser.open(f"{URL}/healthz", timeout=5)
        except OSError:
            time.sleep(0.1)
    raise SystemExit("the server didn't start")


def with_server(steps):
    settings = {**os.environ, "ADMIN_EMAIL": EMAIL, "ADMIN_PASSWORD": PASSWORD}
    server = subprocess.Popen([os.environ["PROGRAM"]], env=settings)
    try:
        wait_for_server()
        call("account/sign_in", email=EMAIL, password=PASSWORD)
        return steps()
    finally:
        server.kill()
        server.wait()


def run_survey():
    id = call("surveys/create", start="blank", title="Everywhere")
    call("setup/resize", id=id, change={"was": {"columns": 8, "rows": 6}, "now": {"columns": 12, "rows": 12}})
    call("setup/paint", id=id, squares=SQUARES, ground="water")
    for square in SQUARES[:20]:
        call("setup/set_landmark", id=id, square=square, change={"was": None, "now": {"label": "🏰" * 20}})
    for name in NAMES:
        call("setup/add_name", id=id, name=name)
    call("surveys/open", id=id, seen=call("surveys/get", id=id)["plan"])
    for name in NAMES:
        call("answers/save", id=id, name=name, seen=None, reply={"drawn": SQUARES[1:]})
        call("answers/save", id=id, name=name, seen={"drawn": SQUARES[1:]}, reply={"drawn": SQUARES})
    call("closing/close", id=id, seen={"open": None})
    return id


survey_id = with_server(run_survey)
findings = with_server(lambda: call("results/findings", id=survey_id))
assert [found["name"] for found in findings] == NAMES
for found in findings:
    assert found["overall"] == {"answered": 1, "counts": [[square, 1] for square in SQUARES]}, found
    assert found["meanings"] == [{"start": SQUARES[0], "heart": SQUARES, "counted": found["overall"]}], found

copy_id = with_server(lambda: call("surveys/create", start={"copy_of": survey_id}, title="Again"))
original, cores = with_server(lambda: (call("originals/get", id=copy_id), call("originals/cores", id=copy_id)))
assert original == {"id": survey_id, "title": "Everywhere"}, original
assert cores == [{"name": name, "squares": SQUARES} for name in NAMES], cores
