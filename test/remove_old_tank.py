#!/usr/bin/env python3
"""Opens data that the last release without removals saved, and removes one of its tanks.

before_removals/ has that data, and the records as the release listed them. Its tanks are t1, t2
and t3. 6,000 liters were pressed into t1 (a), and all blended into t2 (b).
"""
import json
import os
import zipfile
from decimal import Decimal
from pathlib import Path

from server import Server

SAVED = Path(__file__).parent / "before_removals"
BOOK = json.loads((SAVED / "records.json").read_text(), parse_float=Decimal)

os.environ["DATA"] = "data"
os.mkdir("data", 0o700)
zipfile.ZipFile(SAVED / "data.zip").extractall("data")


def check(server):
    assert [tank["id"] for tank in server.call("GET", "/tanks")["items"]] == ["t2", "t3"]
    assert server.call("GET", "/records") == BOOK == server.call("GET", "/records?tank=t1")
    b, a = [record["id"] for record in BOOK["items"]]
    assert server.call("GET", f"/records/{a}")["followers"] == [b]

    report = server.call("GET", "/tanks/t2/names")
    offers = {offer["name"]: offer["bottles"] for offer in report["names"]}
    assert report["liters"] == 6_000 and offers == {"brunello": 7_200, "toscana": 8_000}


with Server() as server:
    server.log_in()
    server.call("DELETE", "/tanks/t1", status=204)
    check(server)

with Server() as server:
    server.log_in()
    check(server)
