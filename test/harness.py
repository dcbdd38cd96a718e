"""What the scripts here share: starting the built server, calling it, and building requests."""
import datetime
import http.client
import json
import os
import subprocess
import time
from concurrent.futures import ThreadPoolExecutor

ITEMS, FAMILY = 2000, 33  # the most items, and an item with the most substitutes
FIRST = datetime.date(2000, 1, 1)  # The days of entries and movements count from this.
TODAY = datetime.datetime.now(datetime.timezone.utc).date()
TOKEN = "a-token-for-the-test-scripts"
WORKERS = 32


def start():
    env = dict(os.environ, QUARTERMASTER_TOKENS=f"quinn:{TOKEN}")
    with open("server.log", "a") as log:
        started = subprocess.Popen([env["PROGRAM"]], env=env, stdout=subprocess.PIPE, stderr=log)
    assert started.stdout.readline(), "the server didn't start"
    return started


def connect():
    return http.client.HTTPConnection("127.0.0.1", int(os.environ["PORT"]), timeout=120)


def call(connection, method, path, body=None):
    headers = {"authorization": f"Bearer {TOKEN}", "content-type": "application/json"}
    connection.request(method, path, json.dumps(body).encode() if body else None, headers)
    reply = connection.getresponse()
    text = reply.read()
    assert reply.status < 300, (method, path, reply.status, text)
    return text


def send_all(count, request):
    def work(first):
        connection = connect()
        for i in range(first, count, WORKERS):
            call(connection, *request(i))

    with ThreadPoolExecutor(WORKERS) as pool:
        list(pool.map(work, range(WORKERS)))


def timed(path, fraction=float):
    began = time.monotonic()
    text = call(connect(), "GET", path)
    print(f"{path}: {len(text)} bytes in {time.monotonic() - began:.2f} s", flush=True)
    return json.loads(text, parse_float=fraction)


def family(i):
    """The numbers of the items that may be linked to this one, and its own."""
    first = i - i % FAMILY
    return range(first, min(first + FAMILY, ITEMS))


def item(i, links):
    return "PUT", f"/items/i{i}", {"name": "n" * 200, "unit": "kg", "substitutes": links}


def entry(i, day, kind, quantity):
    at = f"{FIRST + datetime.timedelta(day)}T00:00:00Z"
    return "POST", f"/items/i{i}/entries", {"kind": kind, "quantity": quantity, "at": at}


def movement(day, kind, people):
    date = str(FIRST + datetime.timedelta(day))
    return "POST", "/movements", {"date": date, "kind": kind, "people": people, "note": "n" * 500}
