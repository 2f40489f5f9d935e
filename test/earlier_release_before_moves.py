#!/usr/bin/env python3
"""Opens data that was saved by the last release in which new hours lapsed a request.

There Ann has 20 hours left, and earlies in March 2099. She's waiting for the first 8 hours of the
2nd and the last 3 of the 3rd. Her request for the 4th lapsed when that duty was changed."""
from built_server import call, running_on

with running_on("earlier_release_before_moves.tar.gz"):
    [ann] = call("board/week", day="2099-03-02")["rows"]
    for cell in ann["cells"][:3]:
        call("planning/set", seen=cell["slot"], shift={"start": "07:00", "end": "17:00", "post": ""})
    call("review/publish", seen=call("review/current")["quote"], reason="")

    requests = call("requests/list", officer_id=ann["id"])
    assert [(it["status"], it["time_off"]["hours"]) for it in requests] == [
        ("lapsed", "06:00–07:00"),
        ("waiting", "14:00–17:00"),
        ("waiting", "07:00–17:00"),
    ], requests

    for row in call("waiting/list")["rows"]:
        call("decisions/grant", officer_id=ann["id"], day=row["day"], number=row["number"], moves=row["moves"], reason="")
    assert call("compensation/ledger")[0]["taken"] == 13 * 60
