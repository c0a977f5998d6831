#!/usr/bin/env python3
"""Opens data that the last release without voids saved, and voids its entries.

before_voids/ has that data, and the reports that the release gave of it. Its records are:
  a, b  5,000 liters of alta pressed into t1, and 1,000 of bassa into t2
  c, d  10 lost from t2, and 3,000 blended from t1 into t2
  e, f  400 bottles of toscana from t2, and 500 liters of bassa pressed into t3
  g-i   7,000 liters of alta pressed into u1, declassified to toscana and all lost
  j-m   5,000 of alta pressed into v1, and 1,000 of bassa into v2, which was declassified to
        toscana, and 20 liters of it blended into v1
"""
from old_data import open_old_data, read_saved

SAVED = "before_voids"


def ids(path):
    return [entry["id"] for entry in server.call("GET", path)["items"]]


def void(entry, status=200, kind="records"):
    return server.call("POST", f"/{kind}/{entry}/void", {"reason": "typo"}, status)


def trace(record):
    shown = server.call("GET", f"/records/{record}")
    return shown["final"], shown["followers"]


def contents(tank):
    shown = server.call("GET", f"/tanks/{tank}")
    return shown["best_rank"], {lot["plot"]: lot["liters"] for lot in shown["lots"]}


with open_old_data(SAVED, read_saved(SAVED, "reports.json")) as server:
    a, b, c, d, e, f, g, h, i, j, k, l, m = reversed(ids("/records"))
    assert [trace(it) for it in (a, b, f)] == [(False, [e, d]), (False, [e, d, c]), (False, [])]
    refused = void(a, 409)
    assert refused["error"] == "has_followers" and f"2. The newest is {e}" in refused["message"]
    for record in (e, d, a):
        void(record)
    assert contents("t1") == (1, {}) and contents("t2") == (1, {"bassa": 990})
    assert trace(b) == (False, [c])
    assert ids("/records?tank=t1") == [d, a] and ids("/records?tank=t2") == [e, d, c, b]

    *_, of_b, of_a = ids("/harvests")
    assert void(of_b, 409, "harvests")["error"] == "already_pressed"
    assert void(of_a, 200, "harvests")["unpressed_kilograms"] == 10_000

    for record in (g, h, j, k, l, m):
        assert trace(record)[0] and void(record, 409)["error"] == "moved_down"
    void(i)
    assert contents("u1") == (5, {"alta": 7000})
    void(server.call("POST", "/blends", {"tank": "u1", "into": "u2", "liters": 7000}, 201)["id"])
    assert contents("u1") == (5, {"alta": 7000}) and contents("u2") == (1, {})
