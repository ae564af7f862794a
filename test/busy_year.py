#!/usr/bin/env python3
"""Gives the built server a year of daily checks on twenty clocks at once, kills it, and then
expects the board, and each of its months, to have each clock's true rate."""
import datetime
import tempfile
import time
from concurrent.futures import ThreadPoolExecutor

from serving import server

TRUE_RATES = range(-10, 10)
DAYS = 361


def keep_for_a_year(call, rate):
    clock = call("clocks/add", setup={"details": {"town": str(rate), "building": "Town hall"}})
    first_day = datetime.date.today() - datetime.timedelta(DAYS + 1)
    dial = 0
    for day in range(DAYS):
        report = {"finding": {"running": dial}, "is_wound": True}
        if day % 5 == 0:
            report["hands_set_to"] = dial = 0
        noon = f"{first_day + datetime.timedelta(day)}T12:00"
        call("readings/check_in", id=clock, report=report, earlier=noon)
        dial += rate


with tempfile.TemporaryDirectory() as data:
    with server(data) as call, ThreadPoolExecutor(8) as keepers:
        list(keepers.map(lambda rate: keep_for_a_year(call, rate), TRUE_RATES))

    with server(data) as call:
        started = time.monotonic()
        board = call("board/list")
        print(f"The board took {(time.monotonic() - started) * 1000:.0f} ms.")
        months = [call("months/newest_first", id=clock["id"]) for clock in board]

found = {int(clock["details"]["town"]): float(clock["condition"]["rate"]) for clock in board}
assert found == {rate: rate for rate in TRUE_RATES}, found
for clock, lines in zip(board, months):
    # The 360 days touch 12 or 13 months, depending on today's date.
    assert len(lines) in (12, 13), lines
    assert {float(line["rate"]) for line in lines} == {int(clock["details"]["town"])}, lines
