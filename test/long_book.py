#!/usr/bin/env python3
"""Finds, voids, removes and reranks in a book of 20,000 records, nearly all of which follow the first."""
from server import OWNER, Server, print_times

RECORDS = 20_000
VINTAGES = range(2010, 2020)


def record(kind, **body):
    return server.call("POST", f"/{kind}", body, 201)["id"]


def press(tank):
    harvests = [record("harvests", plot="alta", vintage=year, kilograms=year * 99) for year in VINTAGES]
    grapes = [{"harvest": id, "kilograms": year * 99} for id, year in zip(harvests, VINTAGES)]
    return record("pressings", tank=tank, liters=1_000_000, grapes=grapes)


def work(turn):
    kind, body = [
        ("blends", {"tank": "a", "into": "b", "liters": 7, "confirm": True}),
        ("losses", {"tank": "b", "liters": 1, "reason": "lees"}),
        ("bottlings", {"tank": "b", "name": "rosso", "bottles": 1}),
        ("blends", {"tank": "b", "into": "a", "liters": 3, "confirm": True}),
    ][turn % 4]
    return record(kind, **body)


def void(id, status=200):
    return server.call("POST", f"/records/{id}/void", {"reason": "typo"}, status)


def reports():
    paths = ["/tanks/a", "/tanks/b", "/balance", "/names/rosso/allowance?vintage=2010"]
    return [server.call("GET", path) for path in paths]


with Server(OWNER) as server:
    server.log_in()
    server.call("PUT", "/plots/alta", {"variety": "sangiovese", "hectares": 100})
    server.call("PUT", "/names/rosso", {"rank": 5, "plots": ["alta"], "liters_per_hectare": 9_000})
    for tank in "abc":
        record("tanks", id=tank)

    # Tank c's rank is then only to be found at the very start of the book.
    aside = [press("c"), record("declassifications", tank="c", name="rosso")]
    aside.append(record("losses", tank="c", liters=1_000_000, reason="spoiled"))
    first = press("a")
    followers = [work(turn) for turn in range(RECORDS - 104)]
    earlier = reports()
    followers += [work(turn) for turn in range(100)]

    shown = server.call("GET", f"/records/{first}")
    assert shown["followers"] == followers[::-1] and not shown["final"]
    assert f"{len(followers)}. The newest is {followers[-1]}" in void(first, 409)["message"]
    for id in shown["followers"][:100]:
        void(id)
    assert reports() == earlier

    assert [it["id"] for it in server.call("GET", "/records?tank=c")["items"]] == aside[::-1]
    assert void(aside[0], 409)["error"] == "moved_down"

    # The whole book has to be searched to tell that no record mentions a tank.
    server.call("DELETE", "/tanks/c", status=204)
    assert [it["id"] for it in server.call("GET", "/records?tank=c")["items"]] == aside[::-1]
    server.call("GET", "/records?tank=d", status=404)
    assert void(aside[2], 409)["error"] == "tank_removed"

    record("tanks", id="c")
    void(aside[2])
    assert server.call("GET", "/tanks/c")["best_rank"] == 5

    # A new rank is weighed against the whole book too.
    terms = {"plots": ["alta"], "liters_per_hectare": None}
    for rank in (30, 3):
        server.call("PUT", "/names/vigna", terms | {"rank": rank})
    assert server.call("PUT", "/names/vigna", terms | {"rank": 5}, 409)["error"] == "rank_is_fixed"

print_times()
