#!/usr/bin/env python3
"""Starts the built server on data that older builds saved."""
import pathlib
import tarfile
import tempfile
from contextlib import contextmanager

from serving import server


@contextmanager
def server_on(archive):
    with tempfile.TemporaryDirectory() as data:
        with tarfile.open(pathlib.Path(__file__).with_name(archive)) as saved:
            for file in saved:
                pathlib.Path(data, file.name).write_bytes(saved.extractfile(file).read())

        with server(data) as call:
            yield call


# This is from before turns and pitches. Its one clock was right on 6 April 2026, 140 s slow and
# adjusted on the 13th, and 56 s slow on the 20th. It was reset each time. Another adjustment was
# struck out, and that strike was widened.
with server_on("before_turns.tar.gz") as call:
    [clock] = call("board/list")
    adjustments = call("adjustments/newest_first", id=clock["id"])
    log = call("readings/log", id=clock["id"])

assert clock["details"]["pendulum_mm"] == 994 and "pitch_mm" not in clock["details"], clock
assert clock["condition"]["rate"] == -8.0 and "worth" not in clock, clock
assert clock["advice"] == {"move_bob": "raise"}, clock
assert [len(row["strikes"]) for row in log] == [2, 0, 0, 0], log
assert adjustments == [
    {"at": "2026-04-13T07:00:00.000Z", "before": -20.0, "after": -8.0, "outcome": "not_measured"}
], adjustments

# This is from before an invitation's sender was saved. Eva is a restorer, and has invited Jan.
with server_on("before_senders.tar.gz") as call:
    [eva] = [person for person in call("people/list") if person["name"] == "Eva"]
    call("people/set_disabled", id=eva["id"], is_disabled=True)
    people = {it["name"]: (it["is_invited"], it["is_disabled"]) for it in call("people/list")}

assert people == {"Restorer": (False, False), "Eva": (False, True), "Jan": (True, False)}, people
