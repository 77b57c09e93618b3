#!/usr/bin/env python3
"""2,000 residents join the built server, and each draws one of ten columns for all twelve names."""
import http.client
import json
import os
import queue
import re
import socket
import subprocess
import threading
import time
from concurrent.futures import ThreadPoolExecutor

PORT = int(os.environ["PORT"])
EMAIL, PASSWORD = "admin@example.com", "a-long-enough-password"
NAMES = [f"Ward {number}" for number in range(12)]
inboxes = {f"resident{number}@example.com": queue.Queue() for number in range(2000)}


class Browser:
    def __init__(self, address="127.0.0.1"):
        self.connection = http.client.HTTPConnection("127.0.0.1", PORT, timeout=60, source_address=(address, 0))
        self.cookie = ""

    def call(self, export, **arguments):
        headers = {"content-type": "application/json", "origin": f"http://127.0.0.1:{PORT}", "cookie": self.cookie}
        self.connection.request("POST", f"/_calls/{export}", json.dumps(arguments).encode(), headers)
        reply = self.connection.getresponse()
        body = reply.read()
        assert reply.status == 200, f"{export} got {reply.status}: {body.decode()}"
        self.cookie = reply.getheader("set-cookie", self.cookie).split(";")[0]
        return json.loads(body)


def deliver_mail(log):
    """With SMTP=log, the server prints each mail's address and then its code."""
    address = None
    for line in log:
        if named := re.search(r"resident\d+@example\.com", line):
            address = named[0]
        if address and (code := re.search(r"\b\w{4}-\w{4}-\w{4}\b", line)):
            inboxes[address].put(code[0])
            address = None


def signed_in_admin():
    for _ in range(300):
        try:
            admin = Browser()
            admin.call("account/sign_in", email=EMAIL, password=PASSWORD)
            return admin
        except OSError:
            time.sleep(0.1)
    raise SystemExit("the server didn't start")


def column(number):
    return [{"column": number, "row": row} for row in range(12)]


def take_part(survey_id, number, email):
    resident = Browser(f"127.0.1.{number % 100 + 1}")  # Only 600 an hour may join from one address.
    resident.call("account/join", name="Resident", email=email, password=PASSWORD)
    resident.call("account/join", name="Resident", email=email, password=PASSWORD, code=inboxes[email].get(timeout=60))
    for name in NAMES:
        resident.call("answers/save", id=survey_id, name=name, seen=None, reply={"drawn": column(number % 10)})
    resident.connection.close()


def run_survey():
    admin = signed_in_admin()
    id = admin.call("surveys/create", start="blank", title="Columns")
    admin.call("setup/resize", id=id, change={"was": {"columns": 8, "rows": 6}, "now": {"columns": 12, "rows": 12}})
    admin.call("setup/set_landmark", id=id, square=column(0)[0], change={"was": None, "now": {"label": "Well"}})
    for name in NAMES:
        admin.call("setup/add_name", id=id, name=name)
    admin.call("surveys/open", id=id, seen=admin.call("surveys/get", id=id)["plan"])
    with ThreadPoolExecutor(4) as pool:
        list(pool.map(lambda resident: take_part(id, *resident), enumerate(inboxes)))
    admin = signed_in_admin()
    admin.call("closing/close", id=id, seen={"open": None})
    return admin.call("results/findings", id=id)


try:
    socket.create_server(("127.0.1.1", 0)).close()
except OSError:
    with open(os.environ["SKIP_FILE"], "w") as reason:
        reason.write("this machine has only one loopback address")
    raise SystemExit(0)

settings = {**os.environ, "ADMIN_EMAIL": EMAIL, "ADMIN_PASSWORD": PASSWORD, "SMTP": "log"}
server = subprocess.Popen([os.environ["PROGRAM"]], env=settings, stdout=subprocess.PIPE, stderr=subprocess.STDOUT, text=True)
threading.Thread(target=deliver_mail, args=(server.stdout,), daemon=True).start()
try:
    findings = run_survey()
finally:
    server.kill()
    server.wait()

assert [found["name"] for found in findings] == NAMES
for found in findings:
    assert found["meanings"] == [
        {"start": squares[0], "heart": squares, "counted": {"answered": 200, "counts": [[square, 200] for square in squares]}}
        for squares in map(column, range(10))
    ], found
