#!/usr/bin/env python3
"""Runs the built server on data that it saved before items had settings, and before holds."""
import datetime
import pathlib
import shutil
import sys
import tarfile

sys.dont_write_bytecode = True
from harness import TODAY, call, connect, start, timed


def held():
    report = timed(f"/report?ship={TODAY + datetime.timedelta(50)}")
    return [line["held"] for line in report["items"]]


for name, settings in [("before_settings.tar.gz", {}), ("before_holds.tar.gz", {"pack": 25})]:
    with tarfile.open(pathlib.Path(__file__).with_name(name)) as saved:
        saved.extractall()

    server = start()
    try:
        powder = {"item": "powder", "ratio": 0.1}
        assert timed("/items")["items"] == [
            {"code": "milk", "name": "Fresh milk", "unit": "L", "substitutes": [powder]},
            {"code": "powder", "name": "Powdered milk", "unit": "kg", "substitutes": [], **settings},
        ]
        assert [entry["quantity"] for entry in timed("/items/milk/entries")["entries"]] == [100]

        assert held() == [0, 0]
        call(connect(), "POST", "/items/milk/hold", {"at": None})
        assert held() == [100, 0]
    finally:
        server.kill()
        server.wait()

    shutil.rmtree("data")
