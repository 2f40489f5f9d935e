#!/usr/bin/env python3
"""Opens data that was saved by the last release that put no weekday before hours after midnight.

There Ann has three nights of 22:00–06:00 in March 2099. She's waiting for the last 3 hours of
Thursday the 5th, has the first 2 of Friday off, and was recalled from the first 3 of Saturday."""
from built_server import call, running_on

with running_on("earlier_release_before_weekdays.tar.gz"):
    [account] = call("compensation/ledger")
    assert (account["earned"], account["taken"]) == (600, 120), account

    assert [row["hours"] for row in call("waiting/list")["rows"]] == ["Fri 03:00–06:00"]
    requests = call("requests/list", officer_id=account["id"])
    assert [(it["status"], it["time_off"]["hours"], it["time_off"]["hours_left"]) for it in requests] == [
        ("recalled", "22:00–01:00", "Sun 01:00–06:00"),
        ("granted", "22:00–00:00", "Sat 00:00–06:00"),
        ("waiting", "Fri 03:00–06:00", "22:00–03:00"),
    ], requests

    [recall] = call("compensation/statement", officer_id=account["id"])["bulletins"][0]["changes"]
    assert recall["time_off"]["hours_left"] == "Sun 01:00–06:00", recall
