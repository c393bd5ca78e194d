#!/usr/bin/env python3
"""Starts the built server on data that was saved before surveys could be canceled.

Commit 8dca3e2's server wrote before_canceling.tar.gz, with test accounts. Ann has five surveys,
whose addresses say where they've got to. Four were approved with 18 panels, and then the edge
clearance went from 0.5 to 0.6 m.
"""
import sys

sys.dont_write_bytecode = True
from built_server import EMAIL, call, decide, refusal, sign_in, with_server


def expect_refused(export, survey, why, **arguments):
    said = refusal(decide, export, survey, **arguments)
    assert why in said, said


def check_old_surveys():
    ids = {row["address"]: row["id"] for row in call("surveys/list")}
    expect_refused("reviews/approve", ids["in_review"], "older standard")

    sign_in("ann@example.com")
    expect_refused("surveys/cancel", ids["never approved"], "can't be canceled", reason="Moved")
    decide("surveys/delete", ids["never approved"])
    for address in ["approved", "withdrawn", "in_review", "sent_back"]:
        survey = ids[address]
        past = call("history/of_survey", id=survey, page=1)["entries"]
        expect_refused("surveys/delete", survey, "can't be deleted")
        expect_refused("surveys/cancel", survey, "Give a reason", reason="   ")
        decide("surveys/cancel", survey, reason="Moved")
        assert call("history/of_survey", id=survey, page=1)["entries"][1:] == past

    sign_in(EMAIL)
    assert [(row["status"], row["certain"]) for row in call("surveys/list")] == [("canceled", 18)] * 4


with_server(check_old_surveys, saved_data="before_canceling.tar.gz")
