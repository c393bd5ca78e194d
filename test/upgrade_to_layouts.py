#!/usr/bin/env python3
"""Starts the built server on data that was saved before a grid could be shifted.

Commit 4be099a's server wrote before_layouts.tar.gz, with test accounts. Ann has two surveys of the
8 × 6.2 m roof with the vent, from share/examples.tests. Both were approved with 14 panels.
"""
import sys

sys.dont_write_bytecode = True
from built_server import call, decide, refusal, sign_in, with_server

OFFER = {"layout": {"orientation": "portrait", "along": 0.2, "up": 0.2}, "certain": 17, "doubtful": 0}


def listed():
    return {row["address"]: (row["status"], row["certain"]) for row in call("surveys/list")}


def check_old_surveys():
    sign_in("ann@example.com")
    assert listed() == {"to cancel": ("approved", 14), "to shift": ("approved", 14)}
    ids = {row["address"]: row["id"] for row in call("surveys/list")}
    survey = ids["to cancel"]
    outline = call("surveys/get", id=survey)["sheet"]["contents"]["roof"]["outline"]
    assert (outline["shift_along"], outline["shift_up"]) == (0, 0)
    past = call("history/of_survey", id=survey, page=1)["entries"]
    assert [(entry["event"], entry["certain"]) for entry in past] == [
        ("approved", 14), ("submitted", 14), ("changed", 14), ("started", 18)
    ]

    decide("measuring/take_offer", ids["to shift"], offer=OFFER)
    decide("surveys/cancel", survey, reason="Moved")
    shift = {"was": outline, "now": {**outline, "shift_up": 0.2}}
    assert "has been canceled" in refusal(decide, "measuring/take_offer", survey, offer=OFFER)
    assert "has been canceled" in refusal(call, "measuring/update_outline", id=survey, change=shift)
    assert listed() == {"to cancel": ("canceled", 14), "to shift": ("withdrawn", 17)}


with_server(check_old_surveys, saved_data="before_layouts.tar.gz")
