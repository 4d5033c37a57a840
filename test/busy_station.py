#!/usr/bin/env python3
# Gives the built server a busy station's month: 30 satellites, each in view on every orbit. It then
# checks that each screen's query is complete, and prints how long that took. Next it compares a
# forecast with a replay of every minute, for a month of the shortest orbit and of the longest passes.
# It then times the largest pastes and the refusal of larger ones. Last, it closes the station as often
# as it may, checks a cost against that replay, and reports a month of an orbit's passes as failed.
import datetime
import itertools
import json
import os
import tempfile
import time
import urllib.error

from built_server import ADDS_MANAGER, DAY, call, plan, serving, sign_in, timed, utc

SATELLITES, PASSES_EACH, ORBIT_MINUTES = 30, 430, 100
GRAINS = {"capacity": 1_440_000, "fill": 1_000, "downlink": 10_800}  # in a GB, and in a minute of each rate


def add_satellite(number, count=PASSES_EACH, spacing=ORBIT_MINUTES, minutes=10, downlink=400):
    satellite_id = call("satellites/add", satellite={
        "naming": {"name": f"Satellite {number}", "mission": "Load"},
        "first": {"figures": {"capacity": 256, "fill": 400 + number, "downlink": downlink}},
    })
    first = datetime.datetime.now(datetime.timezone.utc) + datetime.timedelta(minutes=30 + number)
    starts = (first + datetime.timedelta(minutes=i * spacing) for i in range(count))
    lines = "\n".join(f"{start:%Y-%m-%d %H:%M} {minutes}" for start in starts)
    assert call("passes/add_many", satellite_id=satellite_id, lines=lines)["added"] == count
    return satellite_id


# Gives the grains lost as each minute begins, for a satellite that started out empty.
def losses(detail, end, missed=None, closed=frozenset()):
    entry = detail["entries"][0]
    size, fill, downlink = (round(float(entry["figures"][name]) * grains) for name, grains in GRAINS.items())
    slots = [row["slot"] for row in detail["passes"] if row["id"] != missed]
    minutes = (range(slot["start"], slot["start"] + slot["minutes"]) for slot in slots)
    sending = {minute for each in minutes for minute in itertools.takewhile(lambda it: it not in closed, each)}
    held, lost = 0, {entry["from"]: 0}
    for minute in range(entry["from"], end):
        wanted = max(0, held + fill - (downlink if minute in sending else 0))
        held = min(wanted, size)
        lost[minute + 1] = lost[minute] + wanted - held
    return lost


def check_forecast(satellite_id):
    detail = call("detail/of", id=satellite_id, zoom="weeks")
    rows, now, outlook = detail["passes"], detail["period"]["now"], detail["standing"]["outlook"]
    end = rows[-1]["slot"]["start"] + rows[-1]["slot"]["minutes"] + DAY
    lost = losses(detail, end)
    assert outlook["at_risk"] == lost[now + 3 * DAY] - lost[now]
    assert outlook["overflows_at"] == next(minute for minute in range(now, end) if lost[minute + 1] > lost[now])
    for row in (rows[0], rows[len(rows) // 2], rows[-1]):
        assert row.get("stake") == (losses(detail, end, row["id"])[end] - lost[end] or None)


# One-minute passes with no gaps are the slowest to list, since each has the most others near it.
def check_pastes():
    satellite_id = add_satellite(0, count=2000, spacing=1, minutes=1)
    first = datetime.datetime.now(datetime.timezone.utc) + datetime.timedelta(minutes=2040)
    lines = [f"{first + datetime.timedelta(minutes=i):%Y-%m-%d %H:%M} 1" for i in range(43_000)]
    for count in (2001, 43_000):
        began = time.monotonic()
        try:
            call("passes/add_many", satellite_id=satellite_id, lines="\n".join(lines[:count]))
            raise SystemExit(f"{count} lines were listed.")
        except urllib.error.HTTPError as refusal:
            assert refusal.code == 400 and b"2,000 lines at most" in refusal.read()
        assert time.monotonic() - began < 1
    assert timed("passes/add_many", satellite_id=satellite_id, lines="\n\n".join(lines[:2000]))["added"] == 2000
    assert len(call("detail/of", id=satellite_id, zoom="days")["passes"]) == 4000


# These are as close together as passes can be, and all still be updated.
def check_updates():
    satellite_id = add_satellite(0, count=2000, spacing=2, minutes=1)
    before = call("detail/of", id=satellite_id, zoom="days")["passes"]
    lines = "\n".join(f"{utc(row['slot']['start'] - 1)} 2" for row in before)
    try:
        call("passes/add_many", satellite_id=satellite_id, lines=lines)
        raise SystemExit("Passes that hadn't been seen were updated.")
    except urllib.error.HTTPError as refusal:
        told = [it.split() for it in json.load(refusal)["code"].split(",")[1:]]
    seen = [{"id": id, "slot": {"start": int(start), "minutes": int(minutes)}} for id, start, minutes in told]
    assert {"satellite_id": satellite_id, "passes": seen} in timed("schedule/list_upcoming")
    assert timed("passes/add_many", satellite_id=satellite_id, lines=lines, seen=seen)["updated"] == 2000
    after = call("detail/of", id=satellite_id, zoom="days")["passes"]
    assert [(row["id"], row["slot"]) for row in after] == [
        (row["id"], {"start": row["slot"]["start"] - 1, "minutes": 2}) for row in before
    ]


def check_closures(satellite_id):
    now = call("board/ranking")["period"]["now"]
    times = [range(start, start + 700) for start in range(now + 60, now + 60 + 50 * 800, 800)]
    for each in times[1:]:
        call("closures/add", knows_of_cost=True, plan=plan(each.start, each.stop))
    first = plan(times[0].start, times[0].stop)
    tried = timed("closures/try_out", times=first["times"])
    timed("closures/add", knows_of_cost=True, plan=first)
    listed = timed("closures/list")
    assert len(listed) == len(timed("board/ranking")["closures"]) + 44 == 50
    assert json.dumps(listed[0]["cost"]) in json.dumps(tried)

    detail = call("detail/of", id=satellite_id, zoom="weeks")
    end = detail["standing"]["listed_until"] + DAY
    lost = [losses(detail, end, closed=set(itertools.chain(*closed)))[end] for closed in (times, times[1:])]
    [toll] = [it for it in listed[0]["cost"]["tolls"] if it["satellite_id"] == satellite_id]
    assert toll["amount"] == lost[0] - lost[1] > 0

    past = range(now - 30 * DAY + 60, now - 60, ORBIT_MINUTES)
    for start in past:
        call("passes/add", satellite_id=satellite_id, timing={"start": utc(start), "minutes": 10}, is_past=True)
    closure = timed("closures/add", knows_of_cost=False, plan=plan(past.start, now))
    terms = timed("failures/offer", id=closure)["terms"]
    assert timed("failures/report", id=closure, seen=terms) == len(past)


def check():
    sign_in()
    ids = [add_satellite(number) for number in range(SATELLITES)]
    assert len(timed("board/ranking")["standings"]) == SATELLITES
    assert len(timed("schedule/list")) == SATELLITES * PASSES_EACH
    assert len(timed("detail/of", id=ids[0], zoom="weeks")["passes"]) == PASSES_EACH
    check_forecast(ids[0])
    check_forecast(add_satellite(0, count=30, spacing=DAY, minutes=DAY, downlink=36))
    check_pastes()
    check_updates()
    check_closures(ids[0])


with tempfile.TemporaryDirectory() as folder:
    with serving(os.environ["PROGRAM"], ADDS_MANAGER | {"DATA": f"{folder}/data"}):
        check()
