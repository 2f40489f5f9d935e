#!/usr/bin/env python3
"""Plans and publishes 12 weeks for 150 officers on the built server, and prints how long that took."""
import datetime, json, os, subprocess, time, urllib.error, urllib.request

OFFICERS, WEEKS = 150, 12
URL = os.environ["URL"]
browser = urllib.request.build_opener(urllib.request.ProxyHandler({}))
cookies = {}


def call(export, **arguments):
    headers = {"content-type": "application/json", "origin": URL, "cookie": "; ".join(cookies.values())}
    request = urllib.request.Request(f"{URL}/_calls/{export}", json.dumps(arguments).encode(), headers)
    try:
        with browser.open(request, timeout=60) as reply:
            for header in reply.headers.get_all("set-cookie") or []:
                cookies[header.split("=")[0]] = header.split(";")[0]
            return json.loads(reply.read() or "null")
    except urllib.error.HTTPError as refusal:
        raise SystemExit(f"{export}: {refusal.code} {refusal.read().decode()}")


def timed(export, **arguments):
    start = time.monotonic()
    result = call(export, **arguments)
    print(f"{export}: {time.monotonic() - start:.3f} s")
    return result


def wait_for_server():
    for _ in range(300):
        try:
            return browser.open(f"{URL}/healthz", timeout=5).close()
        except OSError:
            time.sleep(0.1)
    raise SystemExit("the server didn't start")


def run():
    call("account/sign_in", email="admin@example.com", password="a-long-password")
    for number in range(OFFICERS):
        call("people/invite", name=f"Officer {number}", email=f"{number}@example.com", role="officer")

    terms = call("policy/current")["terms"]
    longest_scale = [{"under_hours": 16 * band, "percent": 100 - band} for band in range(1, 21)]
    call("policy/change", edited={"was": terms, "now": terms | {"scale": longest_scale}})

    # Every duty is over 14 days away, so none earns anything.
    first_week = datetime.date.today() + datetime.timedelta(weeks=4)
    for row in call("board/week", day=str(first_week))["rows"]:
        for cell in row["cells"][:5]:
            call("planning/set", seen=cell["slot"], shift={"start": "06:00", "end": "14:00", "post": ""})
    for week in range(1, WEEKS):
        call("planning/repeat_week", week=str(first_week + datetime.timedelta(weeks=week)), weeks_ago=1)

    assert len(timed("board/week", day=str(first_week))["rows"]) == OFFICERS
    quote = timed("review/current")["quote"]
    assert (quote["changes"], quote["minutes"]) == (OFFICERS * WEEKS * 5, 0), quote
    timed("review/publish", seen=quote, reason="The whole quarter")
    assert timed("history/list")["revisions"][0]["changes"] == quote["changes"]
    assert len(timed("compensation/ledger")) == OFFICERS
    assert call("review/size") == 0


settings = {"ADMIN_EMAIL": "admin@example.com", "ADMIN_PASSWORD": "a-long-password", "SMTP": "log"}
with open("server.log", "w") as log:
    server = subprocess.Popen([os.environ["PROGRAM"]], env=os.environ | settings, stdout=log, stderr=log)
    try:
        wait_for_server()
        run()
    finally:
        server.kill()
        server.wait()
