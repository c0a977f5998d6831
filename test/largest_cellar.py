#!/usr/bin/env python3
"""Works a cellar of 10,000 lots and 30 names with the largest requests, and then restarts it."""
from itertools import product
from string import ascii_lowercase

from server import OWNER, Server, print_times

# Far more than a family has, in the longest ids. All 10,000 lots end up in one tank.
PLOTS = [f"{number:064}" for number in range(500)]
VINTAGES = range(2000, 2020)
NAMES = [f"name-{rank}" for rank in range(1, 31)]
MOST = 10_000_000  # kilograms in a harvest, and liters in a request


def enter_terms(server):
    for number, plot in enumerate(PLOTS):
        server.call("PUT", f"/plots/{plot}", {"variety": f"grape-{number % 9}", "hectares": 100_000})

    blend = [{"varieties": [f"grape-{number}"], "max_percent": 50} for number in range(9)]
    for rank, name in enumerate(NAMES, 1):
        limit = 1_000_000 if name == NAMES[-1] else rank
        terms = {"rank": rank, "plots": PLOTS, "liters_per_hectare": limit, "blend": blend}
        server.call("PUT", f"/names/{name}", terms)


def press_everything(server):
    for vintage in VINTAGES:
        grapes = []
        for number, plot in enumerate(PLOTS):
            harvest = {"plot": plot, "vintage": vintage, "kilograms": MOST - 997 * number}
            added = server.call("POST", "/harvests", harvest, 201)
            grapes.append({"harvest": added["id"], "kilograms": added["kilograms"]})
        server.call("POST", "/pressings", {"tank": "a", "liters": MOST, "grapes": grapes}, 201)


def work_the_cellar(server):
    # The second of these weighs two wines of 10,000 lots, and their mixture, under every name.
    blend = {"tank": "a", "into": "b", "liters": 1_000_001}
    for _ in range(2):
        server.call("POST", "/blends", blend, 201)

    # While one plot is small, the two share an allowance, and every name takes trial bottlings.
    path, plot = f"/plots/{PLOTS[9]}", {"variety": "grape-0", "confirm": True}
    server.call("PUT", path, plot | {"hectares": 0.01})
    server.call("POST", "/blends", blend, 201)
    server.call("PUT", path, plot | {"hectares": 100_000})

    for name in NAMES:
        server.call("POST", "/blends", blend | {"confirm": True}, 201)
        server.call("POST", "/losses", {"tank": "b", "liters": 0.001, "reason": "x" * 2000}, 201)
        server.call("POST", "/declassifications", {"tank": "b", "name": name}, 201)
        server.call("POST", "/bottlings", {"tank": "b", "name": name, "bottles": 1_000}, 201)

    refused = server.call("POST", "/blends", blend, 409)
    assert refused["error"] == "would_move_down" and refused["message"].count("apart") == 10

    bottling = {"tank": "a", "name": NAMES[0], "bottles": MOST, "bottle_ml": 100_000}
    assert server.call("POST", "/bottlings", bottling, 409)["error"] == "not_enough_wine"
    server.call("POST", "/bottlings", bottling | {"bottle_ml": 750}, 201)

    # A correction has to look at all that's been bottled.
    path, plot = f"/plots/{PLOTS[0]}", {"variety": "grape-0", "hectares": 99_999}
    assert server.call("PUT", path, plot | {"hectares": 0.0001}, 409)["error"] == "already_bottled"
    assert server.call("PUT", path, plot, 409)["error"] == "plot_harvested"
    server.call("PUT", path, plot | {"confirm": True})


def change_terms(server):
    path, plot = f"/plots/{PLOTS[1]}", {"variety": "grape-1", "hectares": 100_000, "confirm": True}
    assert server.call("PUT", path, plot | {"last_vintage": 2018}, 409)["error"] == "outside_vintages"
    server.call("PUT", path, plot | {"first_vintage": 2000, "last_vintage": 2020})

    # Each of these nearly fills a request. In the first, only the last rule keeps any of the others.
    words = ["".join(letters) for letters in product(ascii_lowercase, repeat=3)]
    rules = [{"varieties": ["grape-1"]}] * 2_300 + [{"varieties": ["grape-2"]}]
    limits = [{"vintage": year, "liters_per_hectare": 1} for year in range(1800, 3250)]
    terms = {"rank": 1, "plots": [], "liters_per_hectare": None}
    for earlier, later in [
        ({"blend": rules[-1:] * 2_300}, {"blend": rules}),
        ({"blend": [{"varieties": words[:9_000]}]}, {"blend": [{"varieties": words[8_999::-1]}]}),
        ({"vintage_limits": limits}, {"vintage_limits": limits[::-1]}),
    ]:
        server.call("PUT", "/names/long", terms | earlier | {"confirm": True})
        server.call("PUT", "/names/long", terms | later)
        assert server.call("PUT", "/names/long", terms, 409)["error"] == "loose_terms"


def void_some_work(server):
    # Each of these records has all 10,000 lots, but for the pressing, which has 500 harvests.
    harvests = [{"plot": plot, "vintage": 2020, "kilograms": MOST} for plot in PLOTS]
    added = [server.call("POST", "/harvests", harvest, 201) for harvest in harvests]
    grapes = [{"harvest": harvest["id"], "kilograms": MOST} for harvest in added]
    tanks, why = server.call("GET", "/tanks"), {"reason": "x" * 2000}
    work = [
        server.call("POST", path, {"tank": "a"} | body, 201)["id"]
        for path, body in [
            ("/pressings", {"liters": MOST, "grapes": grapes, "confirm": True}),
            ("/blends", {"into": "c", "liters": MOST}),
            ("/losses", {"liters": MOST, "reason": "lees"}),
            ("/bottlings", {"name": NAMES[-1], "bottles": MOST}),
        ]
    ]

    assert server.call("GET", f"/records/{work[0]}")["followers"] == work[:0:-1]
    for record in reversed(work):
        server.call("POST", f"/records/{record}/void", why)
    server.call("POST", f"/harvests/{added[0]['id']}/void", why)
    assert server.call("GET", "/tanks") == tanks
    assert server.call("GET", "/records?tank=a&limit=200")["items"]


with Server(OWNER) as server:
    server.log_in()
    enter_terms(server)
    for tank in "abc":
        server.call("POST", "/tanks", {"id": tank}, 201)
    press_everything(server)
    work_the_cellar(server)
    void_some_work(server)
    assert server.call("DELETE", "/tanks/a", status=409)["error"] == "not_empty"
    server.call("DELETE", "/tanks/c", status=204)
    assert len(server.call("GET", "/records?tank=c")["items"]) == 1

    for path in ["/plots", "/names", "/harvests", "/tanks", "/records"]:
        assert server.call("GET", path + "?limit=200")["items"]
    assert all(name["bottles"] > 0 for name in server.call("GET", "/tanks/a/names")["names"])
    assert len(server.call("GET", f"/names/{NAMES[0]}/allowance?vintage=2000")["plots"]) == 500

    change_terms(server)

    balance = server.call("GET", "/balance")
    assert balance["total"]["pressed"] == MOST * len(VINTAGES)
    assert len(balance["lots"]) == len(PLOTS) * len(VINTAGES)
    for line in balance["lots"] + [balance["total"]]:
        assert line["pressed"] == line["in_tanks"] + line["bottled"] + line["lost"], line

# That server was killed, so this shows that its records were on the disk. This start names no
# owner, which leaves the one that there is.
with Server() as server:
    server.log_in()
    assert server.call("GET", "/balance") == balance
    server.process.terminate()
    assert server.process.wait(30) == 0, "the server didn't stop cleanly"

print_times()
