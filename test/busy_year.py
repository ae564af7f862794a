#!/usr/bin/env python3
"""Gives the built server a year of daily checks on twenty clocks at once, kills it, and then
expects the board to have each clock's true rate."""
import datetime
import http.client
import json
import os
import subprocess
import tempfile
import time
import uuid
from concurrent.futures import ThreadPoolExecutor
from contextlib import closing, contextmanager

LOGIN = {"email": "restorer@example.com", "password": "a-long-password"}
TRUE_RATES = range(-10, 10)
DAYS = 361


def post(export, arguments, cookie=""):
    headers = {
        "Content-Type": "application/json",
        "Cookie": cookie,
        "Idempotency-Key": str(uuid.uuid4()),
        "Origin": os.environ["URL"],
    }
    with closing(http.client.HTTPConnection("127.0.0.1", os.environ["PORT"], timeout=60)) as link:
        link.request("POST", f"/_calls/{export}", json.dumps(arguments), headers)
        reply = link.getresponse()
        body = reply.read()
    assert reply.status < 300, (export, reply.status, body)
    return reply, json.loads(body or "null")


def sign_in():
    for _ in range(300):
        try:
            reply, _ = post("account/sign_in", LOGIN)
            return reply.getheader("Set-Cookie").split(";")[0]
        except ConnectionRefusedError:
            time.sleep(0.1)
    raise TimeoutError("the server didn't start")


@contextmanager
def server(data):
    """Runs the server, and yields a function that calls it as the restorer."""
    settings = {"DATA": data, "ADMIN_EMAIL": LOGIN["email"], "ADMIN_PASSWORD": LOGIN["password"]}
    quiet = {"stdout": subprocess.DEVNULL, "stderr": subprocess.DEVNULL}
    with subprocess.Popen([os.environ["PROGRAM"]], env=os.environ | settings, **quiet) as process:
        try:
            cookie = sign_in()
            yield lambda export, **arguments: post(export, arguments, cookie)[1]
        finally:
            process.kill()


def keep_for_a_year(call, rate):
    clock = call("clocks/add", setup={"details": {"town": str(rate), "building": "Town hall"}})
    first_day = datetime.date.today() - datetime.timedelta(DAYS + 1)
    dial = 0
    for day in range(DAYS):
        report = {"finding": {"running": dial}, "is_wound": True}
        if day % 5 == 0:
            report["hands_set_to"] = dial = 0
        noon = f"{first_day + datetime.timedelta(day)}T12:00"
        call("readings/check_in", id=clock, report=report, earlier=noon)
        dial += rate


with tempfile.TemporaryDirectory() as data:
    with server(data) as call, ThreadPoolExecutor(8) as keepers:
        list(keepers.map(lambda rate: keep_for_a_year(call, rate), TRUE_RATES))

    with server(data) as call:
        started = time.monotonic()
        board = call("board/list")
        print(f"The board took {(time.monotonic() - started) * 1000:.0f} ms.")

found = {int(clock["details"]["town"]): float(clock["condition"]["rate"]) for clock in board}
assert found == {rate: rate for rate in TRUE_RATES}, found
