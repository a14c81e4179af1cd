"""Starts the built server and calls it, for the scripts beside this file."""
import http.client
import json
import os
import re
import subprocess
import sys
import time
from contextlib import contextmanager
from pathlib import Path

PASSWORD = "a-long-password"
LOG = Path("server.log")


class Client:
    def __init__(self):
        self.cookie = ""
        self.connection = http.client.HTTPConnection("127.0.0.1", int(os.environ["PORT"]), 60)

    def call(self, export, **arguments):
        headers = {"content-type": "application/json", "origin": os.environ["URL"]}
        body = json.dumps(arguments, ensure_ascii=False).encode()
        self.connection.request("POST", f"/_calls/{export}", body, headers | {"cookie": self.cookie})
        reply = self.connection.getresponse()
        text = reply.read()
        assert reply.status == 200, f"{export} gave {reply.status}: {text[:200].decode()}"
        if cookies := reply.headers.get_all("set-cookie"):
            self.cookie = "; ".join(cookie.split(";")[0] for cookie in cookies)
        return json.loads(text)


def wait_for_log(pattern):
    for _ in range(1200):
        if found := re.search(pattern, LOG.read_text()):
            return found
        time.sleep(0.05)
    sys.exit(f"the server never logged {pattern}")


@contextmanager
def running_server():
    """Gives the admin, who is signed in."""
    settings = {"SMTP": "log", "ADMIN_EMAIL": "admin@example.com", "ADMIN_PASSWORD": PASSWORD}
    environment = os.environ | settings | {"DATA": "data"}
    with LOG.open("w") as log:
        server = subprocess.Popen([os.environ["PROGRAM"]], env=environment, stdout=log, stderr=log)
    try:
        wait_for_log("listening on")
        admin = Client()
        admin.call("account/sign_in", email="admin@example.com", password=PASSWORD)
        yield admin
    finally:
        server.terminate()
        server.wait()
