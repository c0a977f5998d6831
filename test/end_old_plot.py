#!/usr/bin/env python3
"""Opens data that the last release without plots' vintages saved, and replants one of its plots.

before_vintages/ has that data, and the reports that the release gave of it. 5,400 liters of alta
2025 were pressed into t1, and all bottled as brunello.
"""
from old_data import open_old_data, read_saved
from server import Server

SAVED = "before_vintages"
ALTA = {"variety": "sangiovese", "hectares": 1}
BRUNELLO = {
    "rank": 1,
    "plots": ["alta", "colle", "alta-2"],
    "liters_per_hectare": 5_400,
    "blend": [{"varieties": ["sangiovese"], "min_percent": 100}],
}


def refusal(**changes):
    return server.call("PUT", "/plots/alta", ALTA | changes, 409)["error"]


def harvest(plot, vintage, status):
    return server.call("POST", "/harvests", {"plot": plot, "vintage": vintage, "kilograms": 10_000}, status)


def check():
    for plot, vintage in [("alta", 2026), ("alta-2", 2025), ("alta-2", 1926)]:
        assert harvest(plot, vintage, 409)["error"] == "outside_vintages"

    best = server.call("GET", "/tanks/t2/names")["names"][0]
    assert (best["name"], best["bottles"]) == ("brunello", 10_800)
    for vintage, plots in [(2026, ["alta-2", "colle"]), (2025, ["alta", "colle"])]:
        report = server.call("GET", f"/names/brunello/allowance?vintage={vintage}")
        assert [line["plot"] for line in report["plots"]] == plots
    assert refusal() == "plot_harvested"


with open_old_data(SAVED, read_saved(SAVED, "reports.json")) as server:
    assert refusal(last_vintage=2024) == refusal(last_vintage=2024, confirm=True) == "outside_vintages"
    assert refusal(last_vintage=2025) == "plot_harvested"
    server.call("PUT", "/plots/alta", ALTA | {"last_vintage": 2025, "confirm": True})
    server.call("PUT", "/plots/alta-2", ALTA | {"hectares": 1.5, "first_vintage": 2026})
    server.call("PUT", "/names/brunello", BRUNELLO)
    grapes = [{"harvest": harvest("alta-2", 2026, 201)["id"], "kilograms": 10_000}]
    server.call("POST", "/pressings", {"tank": "t2", "liters": 9_000, "grapes": grapes}, 201)
    check()

with Server() as server:
    server.log_in()
    check()
