"""Starts the built server for a script, and calls it."""
import http.client
import json
import os
import re
import subprocess
import time
from decimal import Decimal

OWNER = {"name": "owner", "password": "a long password"}

slowest = {}


class Server:
    def __init__(self, owner=None):
        self.settings = {}
        if owner:
            self.settings = {"OWNER_NAME": owner["name"], "OWNER_PASSWORD": owner["password"]}

    def __enter__(self):
        self.process = subprocess.Popen(
            [os.environ["PROGRAM"]], env=os.environ | self.settings, stdout=subprocess.PIPE
        )
        assert self.process.stdout.readline(), "the server didn't start"
        self.connection = http.client.HTTPConnection("127.0.0.1", int(os.environ["PORT"]))
        self.headers = {"content-type": "application/json"}
        return self

    def __exit__(self, *_):
        self.process.kill()
        self.process.wait()

    def call(self, method, path, body=None, status=200):
        started = time.monotonic()
        self.connection.request(method, path, body and json.dumps(body), self.headers)
        reply = self.connection.getresponse()
        text = reply.read()
        assert reply.status == status, (method, path, reply.status, text[:500])
        route = method + " " + re.sub(r"^(/\w+)/[^/]+", r"\1/:id", path.split("?")[0])
        slowest[route] = max(slowest.get(route, 0), time.monotonic() - started)
        return None if status == 204 else json.loads(text, parse_float=Decimal)

    def log_in(self):
        self.headers["authorization"] = "Bearer " + self.call("POST", "/login", OWNER)["token"]


def print_times():
    for route, seconds in slowest.items():
        print(f"{route}: at most {seconds * 1000:.0f} ms")
