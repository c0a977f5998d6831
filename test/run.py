#!/usr/bin/env python3
"""Tries the built server, for what a simulation can't show: real sockets, files and speed."""
import http.client
import json
import os
import subprocess

OWNER = {"name": "owner", "password": "a long password"}


class Server:
    def __enter__(self):
        settings = {"OWNER_NAME": OWNER["name"], "OWNER_PASSWORD": OWNER["password"]}
        self.process = subprocess.Popen(
            [os.environ["PROGRAM"]], env=os.environ | settings, stdout=subprocess.PIPE
        )
        assert self.process.stdout.readline(), "the server didn't start"
        self.connection = http.client.HTTPConnection("127.0.0.1", int(os.environ["PORT"]))
        self.headers = {"content-type": "application/json"}
        return self

    def __exit__(self, *_):
        self.process.kill()
        self.process.wait()

    def call(self, method, path, body=None, status=200):
        self.connection.request(method, path, body and json.dumps(body), self.headers)
        reply = self.connection.getresponse()
        text = reply.read()
        assert reply.status == status, (method, path, reply.status, text[:500])
        return json.loads(text)

    def log_in(self):
        self.headers["authorization"] = "Bearer " + self.call("POST", "/login", OWNER)["token"]


with Server() as server:
    server.log_in()
    server.call("PUT", "/plots/alta", {"variety": "sangiovese", "hectares": 1.5})
    server.process.terminate()
    assert server.process.wait(10) == 0, "the server didn't stop cleanly"
