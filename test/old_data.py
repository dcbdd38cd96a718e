#!/usr/bin/env python3
"""Runs the built server on data that it saved before items had settings."""
import pathlib
import sys
import tarfile

sys.dont_write_bytecode = True
from largest import start, timed

with tarfile.open(pathlib.Path(__file__).with_name("before_settings.tar.gz")) as saved:
    saved.extractall()

server = start()
try:
    powder = {"item": "powder", "ratio": 0.1}
    assert timed("/items")["items"] == [
        {"code": "milk", "name": "Fresh milk", "unit": "L", "substitutes": [powder]},
        {"code": "powder", "name": "Powdered milk", "unit": "kg", "substitutes": []},
    ]
    assert [entry["quantity"] for entry in timed("/items/milk/entries")["entries"]] == [100]
finally:
    server.kill()
