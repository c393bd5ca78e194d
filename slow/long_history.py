#!/usr/bin/env python3
"""Opens and deletes a survey whose notes have been rewritten 20,000 times.

Run `stet build` first. This takes about a minute, and listens on $PORT or 8391.
"""
import os
import pathlib
import sys
import tempfile

PROJECT = pathlib.Path(__file__).resolve().parent.parent
PORT = os.environ.setdefault("PORT", "8391")
os.environ.update(URL=f"http://127.0.0.1:{PORT}", PROGRAM=str(PROJECT / "tmp/main"), DATA="data")
sys.dont_write_bytecode = True
sys.path.insert(0, str(PROJECT / "test"))
from built_server import between, call, set_standard, start, timed, with_server


def check_long_history():
    set_standard()
    survey = start("1 Long Lane", between(9, 10), between(5, 6))
    was = {"address": "1 Long Lane", "notes": ""}
    for n in range(20_000):
        now = {**was, "notes": "🏠🏡"[n % 2] * 1000}
        call("measuring/update_home", id=survey, change={"was": was, "now": now})
        was = now

    # The survey's screen needs both of these.
    sheet = timed("surveys/get", id=survey)["sheet"]
    newest = timed("history/of_survey", id=survey, page=1)["entries"][0]
    assert newest["details"][0].endswith(f"“{was['notes']}”")
    timed("surveys/delete", seen=sheet)


with tempfile.TemporaryDirectory() as folder:
    os.chdir(folder)
    with_server(check_long_history)
