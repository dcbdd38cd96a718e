#!/usr/bin/env python3
"""Runs the built server on an order with the most items, days, people, substitutes and demand.

Each item's demand goes past all of its family, to the one member that keeps and has no limit.
"""
import datetime
import sys
from decimal import Decimal

sys.dont_write_bytecode = True
from harness import FAMILY, ITEMS, TODAY
from harness import call, connect, family, item, movement, send_all, start, timed

DAYS, PEOPLE, RATE, RATIO = 1096, 10_000, 1_000_000, 1_000_000


def planned(i):
    method, path, body = item(i, [{"item": f"i{j}", "ratio": RATIO} for j in family(i) if j != i])
    body.update(planned_per_person_day=RATE, pack=0.001)
    if i != family(i)[-1]:
        body.update(pack=100_000_000, max_packs=100_000_000, keeps_days=1 + i % FAMILY)
    return method, path, body


server = start()
try:
    send_all(ITEMS, lambda i: item(i, []))
    send_all(ITEMS, planned)
    call(connect(), *movement(0, "arrival", PEOPLE))

    ship = TODAY + datetime.timedelta(DAYS)
    order = timed(f"/order?ship={ship}&until={ship + datetime.timedelta(DAYS)}", Decimal)
    assert len(order["items"]) == ITEMS
    for line in order["items"]:
        gone = line["used"] + line["used_as_substitute"] + line["expired"]
        assert line["left_at_ship"] + line["quantity"] == gone + line["left_at_end"]
        covered = sum(passed["covers"] for passed in line["passes_to"])
        assert line["demand"] == RATE * PEOPLE * DAYS == line["used"] + covered
    assert max(line["packs"] for line in order["items"]) > 2**64
finally:
    server.kill()
