#!/usr/bin/env python3
"""Tries the built server, for what a simulation can't show: real sockets, files and speed."""
import http.client
import json
import os
import subprocess
import time
from decimal import Decimal

OWNER = {"name": "owner", "password": "a long password"}

# Far more than a family has, in the longest ids. All 10,000 lots end up in one tank.
PLOTS = [f"{number:064}" for number in range(500)]
VINTAGES = range(2000, 2020)
NAMES = [f"name-{rank}" for rank in range(1, 31)]
MOST = 10_000_000  # kilograms in a harvest, and liters in a request

slowest = {}


class Server:
    def __init__(self, owner=None):
        self.settings = {}
        if owner:
            self.settings = {"OWNER_NAME": owner["name"], "OWNER_PASSWORD": owner["password"]}

    def __enter__(self):
        self.process = subprocess.Popen(
            [os.environ["PROGRAM"]], env=os.environ | self.settings, stdout=subprocess.PIPE
        )
        assert self.process.stdout.readline(), "the server didn't start"
        self.connection = http.client.HTTPConnection("127.0.0.1", int(os.environ["PORT"]))
        self.headers = {"content-type": "application/json"}
        return self

    def __exit__(self, *_):
        self.process.kill()
        self.process.wait()

    def call(self, method, path, body=None, status=200):
        started = time.monotonic()
        self.connection.request(method, path, body and json.dumps(body), self.headers)
        reply = self.connection.getresponse()
        text = reply.read()
        assert reply.status == status, (method, path, reply.status, text[:500])
        route = method + " /" + path.split("/")[1].split("?")[0]
        slowest[route] = max(slowest.get(route, 0), time.monotonic() - started)
        return json.loads(text, parse_float=Decimal)

    def log_in(self):
        self.headers["authorization"] = "Bearer " + self.call("POST", "/login", OWNER)["token"]


def enter_terms(server):
    for number, plot in enumerate(PLOTS):
        server.call("PUT", f"/plots/{plot}", {"variety": f"grape-{number % 9}", "hectares": 100_000})

    blend = [{"varieties": [f"grape-{number}"], "max_percent": 50} for number in range(9)]
    for rank, name in enumerate(NAMES, 1):
        limit = 1_000_000 if name == NAMES[-1] else rank
        terms = {"rank": rank, "plots": PLOTS, "liters_per_hectare": limit, "blend": blend}
        server.call("PUT", f"/names/{name}", terms)


def press_everything(server):
    for vintage in VINTAGES:
        grapes = []
        for number, plot in enumerate(PLOTS):
            harvest = {"plot": plot, "vintage": vintage, "kilograms": MOST - 997 * number}
            added = server.call("POST", "/harvests", harvest, 201)
            grapes.append({"harvest": added["id"], "kilograms": added["kilograms"]})
        server.call("POST", "/pressings", {"tank": "a", "liters": MOST, "grapes": grapes}, 201)


def work_the_cellar(server):
    # The second of these weighs two wines of 10,000 lots, and their mixture, under every name.
    blend = {"tank": "a", "into": "b", "liters": 1_000_001}
    for _ in range(2):
        server.call("POST", "/blends", blend, 201)

    for name in NAMES:
        server.call("POST", "/blends", blend | {"confirm": True}, 201)
        server.call("POST", "/losses", {"tank": "b", "liters": 0.001, "reason": "x" * 2000}, 201)
        server.call("POST", "/declassifications", {"tank": "b", "name": name}, 201)
        server.call("POST", "/bottlings", {"tank": "b", "name": name, "bottles": 1_000}, 201)

    bottling = {"tank": "a", "name": NAMES[0], "bottles": MOST, "bottle_ml": 100_000}
    assert server.call("POST", "/bottlings", bottling, 409)["error"] == "not_enough_wine"
    server.call("POST", "/bottlings", bottling | {"bottle_ml": 750}, 201)

    # A correction has to look at all that's been bottled.
    path, plot = f"/plots/{PLOTS[0]}", {"variety": "grape-0", "hectares": 99_999}
    assert server.call("PUT", path, plot | {"hectares": 0.0001}, 409)["error"] == "already_bottled"
    assert server.call("PUT", path, plot, 409)["error"] == "plot_harvested"
    server.call("PUT", path, plot | {"confirm": True})


with Server(OWNER) as server:
    server.log_in()
    enter_terms(server)
    for tank in "ab":
        server.call("POST", "/tanks", {"id": tank}, 201)
    press_everything(server)
    work_the_cellar(server)

    for path in ["/plots", "/names", "/harvests", "/tanks", "/records"]:
        assert server.call("GET", path + "?limit=200")["items"]
    assert all(name["bottles"] > 0 for name in server.call("GET", "/tanks/a/names")["names"])
    assert len(server.call("GET", f"/names/{NAMES[0]}/allowance?vintage=2000")["plots"]) == 500

    balance = server.call("GET", "/balance")
    assert balance["total"]["pressed"] == MOST * len(VINTAGES)
    assert len(balance["lots"]) == len(PLOTS) * len(VINTAGES)
    for line in balance["lots"] + [balance["total"]]:
        assert line["pressed"] == line["in_tanks"] + line["bottled"] + line["lost"], line

# That server was killed, so this shows that its records were on the disk. This start names no
# owner, which leaves the one that there is.
with Server() as server:
    server.log_in()
    assert server.call("GET", "/balance") == balance
    server.process.terminate()
    assert server.process.wait(30) == 0, "the server didn't stop cleanly"

for route, seconds in slowest.items():
    print(f"{route}: at most {seconds * 1000:.0f} ms")
