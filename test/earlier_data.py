#!/usr/bin/env python3
# Starts the built server on data that was saved while anyone could join, and before a pass could be
# shortened or the station closed. In it, Ann has joined by herself and added Tern, which has a past pass of 1,100 minutes.
# It then starts it on data from before an invitation's sender was saved, in which Max has invited Mia.
import os
import pathlib
import tarfile
import tempfile

from built_server import call, serving, sign_in


def check_passes():
    sign_in("ann@example.com")
    assert [it["naming"]["name"] for it in call("satellites/list")] == ["Tern"]
    [row] = call("schedule/list")
    assert (row["slot"]["minutes"], row.get("shortened")) == (1100, None)
    assert call("closures/list") == []

    sign_in()
    call("passes/shorten", id=row["id"], seen={"slot": row["slot"]}, minutes=11)
    [row] = call("schedule/list")
    assert (row["slot"]["minutes"], row["shortened"]) == (11, {"first_minutes": 1100, "shortener": "Station manager"})


def check_invitation():
    sign_in()
    [max_id] = [it["id"] for it in call("people/list") if it["name"] == "Max"]
    assert call("people/set_disabled", id=max_id, is_disabled=True) == 0
    assert [it["name"] for it in call("people/list") if it["is_invited"]] == ["Mia"]


for archive, check in (("earlier_data", check_passes), ("earlier_invitation", check_invitation)):
    with tempfile.TemporaryDirectory() as folder:
        with tarfile.open(pathlib.Path(__file__).with_name(f"{archive}.tar.gz")) as saved:
            saved.extractall(f"{folder}/data")
        with serving(os.environ["PROGRAM"], {"DATA": f"{folder}/data", "DATA_THERE": "1"}):
            check()
