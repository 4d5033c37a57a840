#!/usr/bin/env python3
# Starts the built server on data that was saved while anyone could join, and before a pass could be
# shortened or the station closed. In it, Ann has joined by herself and added Tern, which has a past pass of 1,100 minutes.
# It then starts it on data from before an invitation's sender was saved, in which Max has invited Mia.
import json
import os
import pathlib
import subprocess
import tarfile
import tempfile
import time
import urllib.request

URL = os.environ["URL"]
browser = urllib.request.build_opener(urllib.request.ProxyHandler({}), urllib.request.HTTPCookieProcessor())


def call(name, **arguments):
    headers = {"content-type": "application/json", "origin": URL}
    request = urllib.request.Request(f"{URL}/_calls/{name}", json.dumps(arguments).encode(), headers)
    with browser.open(request, timeout=30) as reply:
        return json.loads(reply.read() or "null")


def wait_for_server():
    for _ in range(300):
        try:
            return browser.open(f"{URL}/healthz", timeout=5).close()
        except OSError:
            time.sleep(0.1)
    raise SystemExit("The server didn't start.")


def check_passes():
    wait_for_server()
    call("account/sign_in", email="ann@example.com", password="a-long-password")
    assert [it["naming"]["name"] for it in call("satellites/list")] == ["Tern"]
    [row] = call("schedule/list")
    assert (row["slot"]["minutes"], row.get("shortened")) == (1100, None)
    assert call("closures/list") == []

    call("account/sign_in", email="manager@example.com", password="a-long-password")
    call("passes/shorten", id=row["id"], seen={"slot": row["slot"]}, minutes=11)
    [row] = call("schedule/list")
    assert (row["slot"]["minutes"], row["shortened"]) == (11, {"first_minutes": 1100, "shortener": "Station manager"})


def check_invitation():
    wait_for_server()
    call("account/sign_in", email="manager@example.com", password="a-long-password")
    [max_id] = [it["id"] for it in call("people/list") if it["name"] == "Max"]
    assert call("people/set_disabled", id=max_id, is_disabled=True) == 0
    assert [it["name"] for it in call("people/list") if it["is_invited"]] == ["Mia"]


for archive, check in (("earlier_data", check_passes), ("earlier_invitation", check_invitation)):
    with tempfile.TemporaryDirectory() as folder:
        with tarfile.open(pathlib.Path(__file__).with_name(f"{archive}.tar.gz")) as saved:
            saved.extractall(f"{folder}/data")
        server = subprocess.Popen([os.environ["PROGRAM"]], env=os.environ | {"DATA": f"{folder}/data", "DATA_THERE": "1"})
        try:
            check()
        finally:
            server.terminate()
            server.wait()
