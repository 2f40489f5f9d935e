#!/usr/bin/env python3
"""Opens data that was saved by the last release that had no requests for time off.

There Ann earned 16 hours. She has 8 recorded for 7 March 2099, which is a day off, and 1 for the 5th,
which has a duty."""
from built_server import call, running_on


def totals():
    [account] = call("compensation/ledger")
    return account["earned"], account["taken"], account["left"]


with running_on("earlier_release_before_requests.tar.gz"):
    assert totals() == (960, 540, 420)
    [row] = call("board/week", day="2099-03-05")["rows"]
    thursday = row["cells"][3]
    assert thursday["is_on_duty"] and "time_off" not in thursday, thursday

    call("leave/strike_out", officer_id=row["id"], number=1)
    assert totals() == (960, 60, 900)

    # What was recorded isn't returned by a change to its duty.
    call("planning/set", seen=thursday["slot"], shift=None)
    call("review/publish", seen=call("review/current")["quote"], reason="")
    assert totals() == (960, 60, 900)
