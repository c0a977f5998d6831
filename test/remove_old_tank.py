#!/usr/bin/env python3
"""Opens data that the last release without removals saved, and removes one of its tanks.

before_removals/ has that data, and the records as the release listed them. Its tanks are t1, t2
and t3. 6,000 liters were pressed into t1 (a), and all blended into t2 (b).
"""
from old_data import check_reports, open_old_data, read_saved
from server import Server

SAVED = "before_removals"
BOOK = read_saved(SAVED, "records.json")
REPORTS = {"/records": BOOK, "/records?tank=t1": BOOK}


def check(server):
    assert [tank["id"] for tank in server.call("GET", "/tanks")["items"]] == ["t2", "t3"]
    check_reports(server, REPORTS)
    b, a = [record["id"] for record in BOOK["items"]]
    assert server.call("GET", f"/records/{a}")["followers"] == [b]

    report = server.call("GET", "/tanks/t2/names")
    offers = {offer["name"]: offer["bottles"] for offer in report["names"]}
    assert report["liters"] == 6_000 and offers == {"brunello": 7_200, "toscana": 8_000}


with open_old_data(SAVED, REPORTS) as server:
    server.call("DELETE", "/tanks/t1", status=204)
    check(server)

with Server() as server:
    server.log_in()
    check(server)
