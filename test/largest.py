#!/usr/bin/env python3
"""Runs the built server with the largest roof that it allows, among a thousand ordinary ones."""
import sys
import time
from concurrent.futures import ThreadPoolExecutor

sys.dont_write_bytecode = True
from built_server import (
    EMAIL, between, call, decide, invite, refusal, set_standard, sign_in, start, timed, with_server
)


def check_offer(largest):
    was = call("surveys/get", id=largest)["sheet"]["contents"]["roof"]["outline"]
    now = {**was, "shift_along": 3.5, "shift_up": 3.5}
    timed("measuring/update_outline", id=largest, change={"was": was, "now": now})

    # The server compares every layout, and only accepts the offer that it would make itself.
    layout = {"orientation": "portrait", "along": 0, "up": 0}
    began = time.monotonic()
    decide("measuring/take_offer", largest, offer={"layout": layout, "certain": 79 * 80 - 20, "doubtful": 80})
    assert time.monotonic() - began < 2


def check_putting_back(largest):
    vents = call("surveys/get", id=largest)["sheet"]["contents"]["roof"]["obstacles"]
    for vent in vents[:5]:
        timed("measuring/remove_obstacle", id=largest, seen=vent)
    assert len(timed("surveys/get", id=largest)["removals"]) == 5
    for vent in vents[:5]:
        timed("measuring/put_back", id=largest, number=vent["number"])
    renumbered = [{**vent, "number": vent["number"] + 20} for vent in vents[:5]]
    assert call("surveys/get", id=largest)["sheet"]["contents"]["roof"]["obstacles"] == vents[5:] + renumbered


def review(largest):
    decide("reviews/submit", largest)
    sign_in("dee@example.com")
    decide("reviews/approve", largest)
    sign_in(EMAIL)


def check_redraw(largest):
    earlier = call("standards/current")["standard"]
    set_standard(edge_clearance=0.5)
    assert "The standard has changed" in refusal(decide, "standards/redraw", largest, shown=earlier)

    # A page from an earlier release doesn't say which standard it showed.
    refusal(decide, "standards/redraw", largest)
    assert call("surveys/get", id=largest)["status"] == "approved"

    current = call("standards/current")["standard"]
    decide("standards/redraw", largest, shown=current)
    assert call("surveys/get", id=largest)["sheet"]["contents"]["standard"] == current
    set_standard(**earlier)


def check_largest_roof():
    set_standard()
    with ThreadPoolExecutor(8) as pool:
        list(pool.map(lambda n: start(f"{n} Elm Row", between(9, 10), between(5, 6)), range(1000)))

    largest = start("🏠" * 120, between(39.5, 40), between(40, 40))
    size = between(0.1, 0.2)
    for n in range(20):
        footprint = {"across": between(n, n), "up": between(n, n), "width": size, "depth": size}
        call("measuring/add_obstacle", id=largest, kind="vent", corner="left", footprint=footprint)

    # That gives 80 rows of 80 panels. The last column is doubtful, and each vent takes one panel.
    set_standard(panel_width=0.5, panel_length=0.5, gap=0, edge_clearance=0, obstacle_clearance=0)
    counts = {row["id"]: (row["certain"], row["doubtful"]) for row in timed("surveys/list")}
    assert counts.pop(largest) == (79 * 80 - 20, 80)
    assert list(counts.values()) == [(180, 60)] * 1000

    check_putting_back(largest)
    check_offer(largest)
    invite("dee@example.com", "designer")
    review(largest)
    check_redraw(largest)
    review(largest)
    decide("surveys/cancel", largest, reason="🏠" * 1000)
    set_standard(edge_clearance=0.5)
    assert timed("surveys/get", id=largest)["allowed"] == []
    newest = call("history/of_survey", id=largest, page=1)["entries"][0]
    assert (newest["event"], newest["certain"]) == ("canceled", 79 * 80 - 20)


with_server(check_largest_roof)
