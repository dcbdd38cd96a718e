#!/usr/bin/env python3
"""Runs the built server with the most items, days, substitutes and people that it allows.

It then puts every item on hold for all of those days, and one of them on and off many times.
slow/full_quotas.sh runs it with the most entries and movements too.
"""
import datetime
import os
import sys

sys.dont_write_bytecode = True
from harness import FAMILY, FIRST, ITEMS, TODAY
from harness import call, connect, entry, family, item, movement, send_all, start, timed

ENTRIES = int(os.environ.get("ENTRIES", 2000))
MOVEMENTS = int(os.environ.get("MOVEMENTS", 200))
DIRECT_FAMILIES = int(os.environ.get("DIRECT_FAMILIES", 1))
HOLDS = int(os.environ.get("HOLDS", 200))
DAYS = (TODAY - FIRST).days


def substitutes(i):
    """Every item leads to its whole family, either directly or around a ring."""
    first = family(i)[0]
    if first < DIRECT_FAMILIES * FAMILY:
        return [{"item": f"i{j}", "ratio": 1_000_000} for j in family(i) if j != i]
    return [{"item": f"i{i + 1 if i + 1 in family(i) else first}", "ratio": 1}]


def extra_entry(n):
    # One in 21 goes to the first item, which brings it close to its own quota.
    i = 0 if n % 21 == 0 else n % ITEMS
    kind = ["count", "issue", "count", "receipt", "count", "issue", "spoilage"][n // 21 % 7]
    return entry(i, 1 + n * 7919 % (DAYS - 2), kind, 1 + n * 104_729 % 100_000_000)


def act(i, action, minutes):
    at = datetime.datetime(2000, 1, 1) + datetime.timedelta(minutes=minutes)
    return "POST", f"/items/i{i}/{action}", {"at": f"{at.isoformat()}Z"}


def hold_everything():
    connection = connect()
    for n in range(2 * HOLDS - 1):
        call(connection, *act(0, "release" if n % 2 else "hold", n * DAYS * 720 // HOLDS))
    send_all(ITEMS - 1, lambda i: act(i + 1, "hold", 0))

    assert all("held_since" in it for it in timed("/items")["items"])
    assert not any(day["available"] for day in timed("/items/i32/days")["days"])
    lines = timed("/report")["items"]
    assert any(line["held"] > 0 for line in lines)
    for line in lines:
        assert line["held"] == line["likely_stock"]
        assert line["used_as_substitute"] == line["left_at_ship"] == 0
    for line in timed(f"/order?until={TODAY + datetime.timedelta(2 * 1096)}")["items"]:
        assert line["left_at_ship"] == line["unmet"] == 0 and line["quantity"] >= line["demand"]


server = start()
try:
    send_all(ITEMS, lambda i: item(i, []))
    send_all(ITEMS, lambda i: item(i, substitutes(i)))
    call(connect(), *movement(0, "arrival", 5_000))
    send_all(MOVEMENTS - 2, lambda n: movement(n // 2, "departure" if n % 2 else "arrival", 1))
    call(connect(), *movement(0, "arrival", 5_000))

    # Most items end with nothing, so that their demand has to search the whole family.
    send_all(ITEMS, lambda i: entry(i, 0, "count", 100_000_000 if i % 2 == 0 else 0))
    send_all(ITEMS, lambda i: entry(i, DAYS, "count", 50_000_000 if i % FAMILY == 32 else 0))
    send_all(ENTRIES, extra_entry)
    call(connect(), "PUT", "/ship", {"date": str(TODAY + datetime.timedelta(1096))})

    server.kill()
    server.wait()
    server = start()

    assert len(timed("/items")["items"]) == ITEMS
    assert len(timed("/movements")["movements"]) == MOVEMENTS
    assert len(timed("/items/i0/days")["days"]) > DAYS
    assert len(timed("/items/i32/days")["days"]) > DAYS
    assert timed("/items/i0/entries?limit=1000")["entries"]
    assert timed("/items/i0/periods")["periods"][0]["opening"] == 100_000_000
    report = timed("/report")
    assert len(report["items"]) == ITEMS
    assert any(shortage["brought_on_by"] for shortage in report["shortages"])
    order = timed(f"/order?until={TODAY + datetime.timedelta(2 * 1096)}")
    for ordered, reported in zip(order["items"], report["items"], strict=True):
        assert ordered["left_at_ship"] == reported["left_at_ship"] and ordered["unmet"] == 0
    hold_everything()

    server.terminate()
    assert server.wait(30) == 0, "the server didn't stop cleanly"
finally:
    server.kill()
