#!/usr/bin/env python3
"""Starts the built server on data that was saved before removed obstacles were listed.

Commit 9f0f252's server wrote before_putting_back.tar.gz, with test accounts. Ann removed the vent
from the 8 × 6.2 m roof of share/examples.tests, and it was then approved with 18 panels.
"""
import sys

sys.dont_write_bytecode = True
from built_server import between, call, refusal, sign_in, with_server

SIZE = between(0.1, 0.1)
FOOTPRINT = {"across": between(2.6, 2.6), "up": between(2, 2), "width": SIZE, "depth": SIZE}


def check_old_survey():
    sign_in("ann@example.com")
    [row] = call("surveys/list")
    survey = row["id"]
    assert (row["status"], row["certain"], row["doubtful"]) == ("approved", 18, 0)
    shown = call("surveys/get", id=survey)
    assert shown["removals"] == [] and shown["sheet"]["contents"]["roof"]["obstacles"] == []
    assert "no longer on the list" in refusal(call, "measuring/put_back", id=survey, number=1)
    past = call("history/of_survey", id=survey, page=1)["entries"]
    assert [(entry["event"], entry["certain"]) for entry in past] == [
        ("approved", 18), ("submitted", 18), ("changed", 18), ("changed", 14), ("started", 18)
    ]
    assert past[2]["details"] == ["Removed Vent 1"]

    # What's removed from now on can be put back.
    vent = {"number": 2, "kind": "vent", "footprint": FOOTPRINT}
    call("measuring/add_obstacle", id=survey, kind="vent", corner="left", footprint=FOOTPRINT)
    call("measuring/remove_obstacle", id=survey, seen=vent)
    call("measuring/put_back", id=survey, number=2)
    roof = call("surveys/get", id=survey)["sheet"]["contents"]["roof"]
    assert roof["obstacles"] == [{**vent, "number": 3}]


with_server(check_old_survey, saved_data="before_putting_back.tar.gz")
