#!/usr/bin/env python3
"""Plans and publishes 12 weeks for 150 officers on the built server, grants time off from them, and
prints how long that took. ASKERS is how many officers ask for time off from every duty."""
import datetime, os, re
from built_server import PASSWORD, call, running, sign_in, timed

OFFICERS, WEEKS, ASKERS = 150, 12, int(os.environ.get("ASKERS", 5))
FIRST_WEEK = datetime.date.today() + datetime.timedelta(weeks=4)


def publish_the_quarter():
    for number in range(OFFICERS):
        call("people/invite", name=f"Officer {number}", email=f"{number}@example.com", role="officer")

    terms = call("policy/current")["terms"]
    longest_scale = [{"under_hours": 16 * band, "percent": 100 - band} for band in range(1, 21)]
    call("policy/change", edited={"was": terms, "now": terms | {"scale": longest_scale}})

    # Every duty is over 14 days away, so none earns anything.
    for row in call("board/week", day=str(FIRST_WEEK))["rows"]:
        for cell in row["cells"][:5]:
            call("planning/set", seen=cell["slot"], shift={"start": "06:00", "end": "14:00", "post": ""})
    for week in range(1, WEEKS):
        call("planning/repeat_week", week=str(FIRST_WEEK + datetime.timedelta(weeks=week)), weeks_ago=1)

    assert len(timed("board/week", day=str(FIRST_WEEK))["rows"]) == OFFICERS
    quote = timed("review/current")["quote"]
    assert (quote["changes"], quote["minutes"]) == (OFFICERS * WEEKS * 5, 0), quote
    timed("review/publish", seen=quote, reason="The whole quarter")
    assert timed("history/list")["revisions"][0]["changes"] == quote["changes"]
    assert len(timed("compensation/ledger")) == OFFICERS
    assert call("review/size") == 0


def ask_for_every_duty(number):
    with open("server.log") as log:
        code = re.search(rf'to "{number}@example.com".*?/reset#(\w+)', log.read(), re.DOTALL)[1]
    call("reset/set_password", code=code, password=PASSWORD)
    sign_in(f"{number}@example.com")
    for week in range(0, WEEKS, 4):
        for day in call("my_duties/schedule", **{"from": str(FIRST_WEEK + datetime.timedelta(weeks=week))})["days"]:
            if day["may_ask"]:
                call("requests/ask", seen={"day": day["date"], "shift": day["shift"]}, portion={"last": 1})


def draft_a_later_end(row, was, new):
    slot = {"officer_id": row["officer_id"], "day": row["day"]}
    shift = {"start": "06:00", "end": was, "post": ""}
    call("planning/set", seen=slot | {"published": shift, "planned": shift}, shift=shift | {"end": new})


def ask_for_and_grant_time_off():
    # A duty in three days' time earns them enough for a minute off each of the others.
    soon = datetime.date.today() + datetime.timedelta(days=3)
    for row in call("board/week", day=str(soon))["rows"]:
        call("planning/set", seen=row["cells"][soon.weekday()]["slot"], shift={"start": "06:00", "end": "14:00", "post": ""})
    call("review/publish", seen=call("review/current")["quote"], reason="")
    for number in range(ASKERS):
        ask_for_every_duty(number)

    sign_in("admin@example.com")
    for row in call("waiting/list")["rows"]:
        draft_a_later_end(row, "14:00", "15:00")
    timed("review/publish", seen=call("review/current")["quote"], reason="Every request moves")

    waiting = timed("waiting/list")["rows"]
    assert all(row["hours"] == "14:59–15:00" for row in waiting)
    assert len(waiting) == timed("waiting/count") == ASKERS * WEEKS * 5
    for row in waiting:
        call("decisions/grant", officer_id=row["officer_id"], day=row["day"], number=row["number"], moves=row["moves"], reason="")
        draft_a_later_end(row, "15:00", "16:00")
    assert sum(account["taken"] for account in timed("compensation/ledger")) == len(waiting)

    timed("board/week", day=str(FIRST_WEEK))
    timed("review/publish", seen=timed("review/current")["quote"], reason="Longer earlies")
    assert sum(account["taken"] for account in call("compensation/ledger")) == 0


with running():
    publish_the_quarter()
    ask_for_and_grant_time_off()
