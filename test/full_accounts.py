#!/usr/bin/env python3
"""Has a dozen observers fill their allowances with the largest trips, on the built server. That's
more than one request may hold in memory, and a coordinator's screens still have to work."""
import http.client
import json
import os
import re
import shutil
import subprocess
import sys
import time
from concurrent.futures import ThreadPoolExecutor
from contextlib import contextmanager
from pathlib import Path

OBSERVERS, ALLOWANCE = 12, 1000
PASSWORD = "a-long-password"
LOG = Path("server.log")


class Client:
    def __init__(self):
        self.cookie = ""
        self.connection = http.client.HTTPConnection("127.0.0.1", int(os.environ["PORT"]), 60)

    def call(self, export, **arguments):
        headers = {"content-type": "application/json", "origin": os.environ["URL"]}
        body = json.dumps(arguments, ensure_ascii=False).encode()
        self.connection.request("POST", f"/_calls/{export}", body, headers | {"cookie": self.cookie})
        reply = self.connection.getresponse()
        text = reply.read()
        assert reply.status == 200, f"{export} gave {reply.status}: {text[:200].decode()}"
        if cookies := reply.headers.get_all("set-cookie"):
            self.cookie = "; ".join(cookie.split(";")[0] for cookie in cookies)
        return json.loads(text)


def wait_for_log(pattern):
    for _ in range(1200):
        if found := re.search(pattern, LOG.read_text()):
            return found
        time.sleep(0.05)
    sys.exit(f"the server never logged {pattern}")


@contextmanager
def running_server():
    """Gives the admin, who is signed in."""
    settings = {"SMTP": "log", "ADMIN_EMAIL": "admin@example.com", "ADMIN_PASSWORD": PASSWORD}
    environment = os.environ | settings | {"DATA": "data"}
    with LOG.open("w") as log:
        server = subprocess.Popen([os.environ["PROGRAM"]], env=environment, stdout=log, stderr=log)
    try:
        wait_for_log("listening on")
        admin = Client()
        admin.call("account/sign_in", email="admin@example.com", password=PASSWORD)
        yield admin
    finally:
        server.terminate()
        server.wait()


def joined(name):
    client, details = Client(), {"name": name, "email": f"{name}@example.com", "password": PASSWORD}
    client.call("account/join", code=None, **details)
    code = wait_for_log(rf'(?s)to "{name}@example.com".*?mail: +(\w{{4}}-\w{{4}}-\w{{4}})')[1]
    client.call("account/join", code=code, **details)
    return client


def largest_report(gear_id):
    # Each of these characters takes four bytes.
    names = [chr(0x1F400 + i) * 60 for i in range(60)]
    return {
        "vessel": names[0],
        "port": names[0],
        "gear_id": gear_id,
        "dates": {"sailed": "2000-01-01", "landed": "2000-12-31"},
        "hauls": {"total": 1, "sampled": 1},
        "catch_lines": [
            {"id": i, "species": name, "kept": 1, "discarded": 1} for i, name in enumerate(names)
        ],
        "notes": "🐟" * 2000,
    }


def fill_with_trips(observer, report):
    return [observer.call("trips/log", report=report) for _ in range(ALLOWANCE)]


def main():
    if shutil.disk_usage(".").free < 4 << 30:
        Path(os.environ["SKIP_FILE"]).write_text("it needs 4 GB of free disk")
        return

    with running_server() as admin:
        trawl = {"name": "Trawl", "requirement": {"days": 30, "period": 365}, "is_retired": False}
        report = largest_report(admin.call("gear/add", gear=trawl))
        observers = [joined(f"observer{i}") for i in range(OBSERVERS)]
        with ThreadPoolExecutor(OBSERVERS) as pool:
            list(pool.map(lambda observer: fill_with_trips(observer, report), observers))

        assert len(admin.call("reviews/queue")) == OBSERVERS * ALLOWANCE


main()
