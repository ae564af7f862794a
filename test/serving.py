"""Starts the built server for a script, and calls it."""
import http.client
import json
import os
import subprocess
import time
import uuid
from contextlib import closing, contextmanager

LOGIN = {"email": "restorer@example.com", "password": "a-long-password"}


def post(export, arguments, cookie=""):
    headers = {
        "Content-Type": "application/json",
        "Cookie": cookie,
        "Idempotency-Key": str(uuid.uuid4()),
        "Origin": os.environ["URL"],
    }
    with closing(http.client.HTTPConnection("127.0.0.1", os.environ["PORT"], timeout=60)) as link:
        link.request("POST", f"/_calls/{export}", json.dumps(arguments), headers)
        reply = link.getresponse()
        body = reply.read()
    assert reply.status < 300, (export, reply.status, body)
    return reply, json.loads(body or "null")


def sign_in():
    for _ in range(300):
        try:
            reply, _ = post("account/sign_in", LOGIN)
            return reply.getheader("Set-Cookie").split(";")[0]
        except ConnectionRefusedError:
            time.sleep(0.1)
    raise TimeoutError("the server didn't start")


@contextmanager
def server(data):
    """Runs the server, and yields a function that calls it as the restorer."""
    settings = {"DATA": data, "ADMIN_EMAIL": LOGIN["email"], "ADMIN_PASSWORD": LOGIN["password"]}
    quiet = {"stdout": subprocess.DEVNULL, "stderr": subprocess.DEVNULL}
    with subprocess.Popen([os.environ["PROGRAM"]], env=os.environ | settings, **quiet) as process:
        try:
            cookie = sign_in()
            yield lambda export, **arguments: post(export, arguments, cookie)[1]
        finally:
            process.kill()
