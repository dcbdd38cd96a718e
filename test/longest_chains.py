#!/usr/bin/env python3
"""Runs the built server with the most items and days, in the longest chains of substitutes.

Unwritten standing in empties each chain a link at a time, so the report has to go round most often.
"""
import datetime
import sys

sys.dont_write_bytecode = True
from harness import FAMILY, ITEMS, TODAY
from harness import call, connect, entry, item, movement, send_all, start, timed


def next_link(i):
    return [{"item": f"i{i + 1}", "ratio": 1}] if (i + 1) % FAMILY and i + 1 < ITEMS else []


def stock(i):
    return 100 + 8 * (i % FAMILY) ** 2 + i % 100


server = start()
try:
    send_all(ITEMS, lambda i: item(i, []))
    send_all(ITEMS, lambda i: item(i, next_link(i)))
    call(connect(), *movement(0, "arrival", 10))
    send_all(ITEMS, lambda i: entry(i, 0, "count", stock(i) + 1_100))
    send_all(ITEMS, lambda i: entry(i, 50, "issue", 1_000))
    send_all(ITEMS, lambda i: entry(i, 100, "count", stock(i)))

    lines = timed(f"/report?ship={TODAY + datetime.timedelta(1096)}")["items"]
    assert all(line["likely_stock"] == 0 for line in lines)

    # Its own losses would have taken 8,324 days to empty the last link.
    days = timed(f"/items/i{FAMILY - 1}/days")["days"]
    available = sum(day["available"] for day in days)
    assert 100 < available < 2_000 and not days[-1]["available"]
    rate = next(line["per_person_day"] for line in lines if line["item"] == f"i{FAMILY - 1}")
    assert abs(rate - (0.1 + 1_000 / (10 * available))) < 1e-8, rate
finally:
    server.kill()
