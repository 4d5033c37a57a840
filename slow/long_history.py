#!/usr/bin/env python3
# Gives the built server the longest histories and the fullest schedule that README.md reports, checks
# the staff's screens, and prints how long each query took. It builds what it needs, and takes some
# minutes, so the gate doesn't run it. Name some of the cases at the end to run just those.
import json
import os
import pathlib
import subprocess
import sys
import tempfile
import time
import urllib.error

PROJECT = pathlib.Path(__file__).parent.parent
sys.path.append(str(PROJECT / "test"))
from built_server import ADDS_MANAGER, DAY, call, plan, serving, sign_in, timed, utc

GB = 1_440_000
NOW = int(time.time()) // 60


# `passes` has each satellite's starts, lengths and any minutes that worked.
def serve(passes, check):
    with tempfile.TemporaryDirectory() as folder:
        data = {"DATA": f"{folder}/data"}
        lines = "".join(f"{name} {' '.join(map(str, it))}\n" for name, its in passes.items() for it in its)
        subprocess.run([PROJECT / "tmp/seed"], input=lines.encode(), env=os.environ | data, check=True)
        began = time.monotonic()
        with serving(PROJECT / "tmp/main", ADDS_MANAGER | data, patience=600, stderr=subprocess.DEVNULL):
            print(f"  the first start, which tests every row: {time.monotonic() - began:.0f} s", flush=True)
            sign_in()
            check(passes)


# Gives the backlog and the loss at `now`. A satellite gains 0.1 GB a minute, and sends 6.
def estimate(passes, since, now):
    held, lost = 40 * GB, 0
    for start, _, worked in [it for it in passes if len(it) == 3] + [(now, 0, 0)]:
        held += (start - since) * GB // 10
        lost += max(0, held - 100 * GB)
        held, since = max(0, min(held, 100 * GB) - worked * 59 * GB // 10), start + worked
    return held, lost


def check_board(passes):
    board = timed("board/ranking")
    assert len(board["standings"]) == len(passes)
    for standing in board["standings"]:
        detail = call("detail/of", id=standing["id"], zoom="days")
        for shown, now in ((standing, board["period"]["now"]), (detail["standing"], detail["period"]["now"])):
            expected = estimate(passes[standing["id"]], detail["entries"][0]["from"], now)
            assert (shown["outlook"]["backlog"], shown["outlook"]["lost"]) == expected


def check_closures():
    times = [(NOW + 200, NOW + 200 + DAY)] + [(NOW + 2000 + i * 800, NOW + 2700 + i * 800) for i in range(49)]
    plans = [plan(start, end) for start, end in times]
    assert timed("closures/list") == []
    tried = timed("closures/try_out", times=plans[0]["times"])
    call("closures/add", knows_of_cost=True, plan=plans[0])
    [row] = timed("closures/list")
    assert row["cost"]["tolls"] and json.dumps(row["cost"]) in json.dumps(tried)
    for later in plans[1:]:
        call("closures/add", knows_of_cost=True, plan=later)
    assert len(timed("closures/list")) == 50
    assert timed("failures/offer", id=row["id"])["passes"] == []


def check_paste():
    row = timed("detail/of", id="S0", zoom="weeks")["passes"][-1]
    assert timed("schedule/one", id=row["id"])["slot"] == row["slot"]
    seen = [it["passes"][-1] for it in timed("schedule/list_upcoming") if it["satellite_id"] == "S0"]
    line = f"{utc(row['slot']['start'])} {row['slot']['minutes'] + 1}"
    assert timed("passes/add_many", satellite_id="S0", lines=line, seen=seen)["updated"] == 1


def check_history(passes):
    check_board(passes)
    assert len(timed("schedule/list")) == 3000
    check_closures()
    check_paste()


def check_schedule(passes):
    check_board(passes)
    try:
        call("schedule/list")
        raise SystemExit("All the passes were listed.")
    except urllib.error.HTTPError as refusal:
        assert refusal.code == 400 and b"too many" in refusal.read()
    check_closures()
    check_paste()


def check_unreported(passes):
    check_board(passes)
    assert len(timed("schedule/list")) == len(timed("detail/of", id="S0", zoom="weeks")["passes"]) == len(passes["S0"])


# Each satellite has that many old passes, of which some spells failed, and 100 to come.
def history(counts, spacing):
    coming = [(NOW + 120 + i * 400, 10) for i in range(100)]
    return {
        f"S{number}": [(NOW - 31 * DAY - i * spacing, 10, 0 if i % 997 < 60 else i % 11) for i in range(count, 0, -1)] + coming
        for number, count in enumerate(counts)
    }


CASES = {
    "thirty": lambda: serve(history([33_343] + [33_333] * 29, spacing=100), check_history),
    "one": lambda: serve(history([1_000_000] + [0] * 29, spacing=20), check_history),
    "unreported": lambda: serve({"S0": [it[:2] for it in history([50_000], spacing=100)["S0"]]}, check_unreported),
    "to-come": lambda: serve({f"S{n}": [(NOW + 120 + 2 * i, 1) for i in range(18_000)] for n in range(30)}, check_schedule),
}

subprocess.run(["stet", "build"], cwd=PROJECT, check=True)
subprocess.run(["stet", "build", "slow/seed.stet"], cwd=PROJECT, check=True)
for name in sys.argv[1:] or CASES:
    print(name, flush=True)
    CASES[name]()
