#!/usr/bin/env python3
# Gives the built server a busy station's month: 30 satellites, each in view on every orbit. It then
# checks that each screen's query is complete, and prints how long that took.
import datetime
import json
import os
import subprocess
import tempfile
import time
import urllib.request

SATELLITES, PASSES_EACH, ORBIT_MINUTES = 30, 430, 100
URL = os.environ["URL"]
browser = urllib.request.build_opener(urllib.request.ProxyHandler({}), urllib.request.HTTPCookieProcessor())


def call(name, **arguments):
    headers = {"content-type": "application/json", "origin": URL}
    request = urllib.request.Request(f"{URL}/_calls/{name}", json.dumps(arguments).encode(), headers)
    with browser.open(request, timeout=30) as reply:
        return json.loads(reply.read() or "null")


def timed(name, **arguments):
    began = time.monotonic()
    result = call(name, **arguments)
    print(f"{name}: {(time.monotonic() - began) * 1000:.0f} ms")
    return result


def wait_for_server():
    for _ in range(300):
        try:
            return browser.open(f"{URL}/healthz", timeout=5).close()
        except OSError:
            time.sleep(0.1)
    raise SystemExit("The server didn't start.")


def add_satellite(number):
    satellite_id = call("satellites/add", satellite={
        "naming": {"name": f"Satellite {number}", "mission": "Load"},
        "first": {"figures": {"capacity": 256, "fill": 400 + number, "downlink": 400}},
    })
    first = datetime.datetime.now(datetime.timezone.utc) + datetime.timedelta(minutes=30 + number)
    starts = (first + datetime.timedelta(minutes=i * ORBIT_MINUTES) for i in range(PASSES_EACH))
    lines = "\n".join(f"{start:%Y-%m-%d %H:%M} 10" for start in starts)
    assert call("passes/add_many", satellite_id=satellite_id, lines=lines)["added"] == PASSES_EACH
    return satellite_id


def check():
    wait_for_server()
    call("account/sign_in", email="manager@example.com", password="a-long-password")
    ids = [add_satellite(number) for number in range(SATELLITES)]
    assert len(timed("board/ranking")["standings"]) == SATELLITES
    assert len(timed("schedule/list")) == SATELLITES * PASSES_EACH
    assert len(timed("detail/of", id=ids[0], zoom="weeks")["passes"]) == PASSES_EACH


with tempfile.TemporaryDirectory() as folder:
    settings = {"DATA": f"{folder}/data", "ADMIN_EMAIL": "manager@example.com", "ADMIN_PASSWORD": "a-long-password"}
    server = subprocess.Popen([os.environ["PROGRAM"]], env=os.environ | settings)
    try:
        check()
    finally:
        server.terminate()
        server.wait()
