# Duty Roster

A police duty roster that prices each revision by how little warning the affected officers get, and tracks the time off that they've earned.

- **Planners** rearrange the week in a private draft. Each edit shows its price against what the officer was last told, and too little rest is flagged.
- **Supervisors** review the draft, see when its price will next rise, and publish all of it or just the urgent part. They see who has read their changes, and record time off as it's taken.
- **Officers** are emailed at each publication, and see their own duties, changes and compensation.
- **Admins** set the scale, the minimum rest and the time zone, and give out roles. Any admin can demote or disable another.

NOTES.md has the rules, and what was decided where the brief is silent.

## Starting it
    ADMIN_EMAIL=you@example.com ADMIN_PASSWORD=a-long-password stet run --watch

Open http://127.0.0.1:8081 and sign in. Choose the time zone under Rules, and invite the unit under People. Their invitations are printed in the terminal. This and the tests need Node 22.15 or later.

    stet prove && stet test --scripts    # checks everything
    stet accept                          # records the saved types, after they change

The server is in src/, the page in site/, and what both use in share/. Start with src/duty.stet, which prices a change, src/state.stet, which has the data and its rules, and src/access.stet.

## What's proved, and what's tested
**Proved, for every call that anyone can make:**
- Only a planner or above edits the draft, only a supervisor or above publishes or records time off, and only an admin changes the rules. Nobody publishes their own duties or records their own time off.
- What a publication has earned is never changed or erased.
- A duty that has started is never changed, and none is added in the past.
- Only a planner or above can open a saved row of the draft, or of someone else's compensation. That nothing leaks in another way, such as through a count, is only tested.

**Proved, for the arithmetic:**
- On the same scale, publishing a change later never pays less. Disturbing even a minute at short notice earns something, and a change with enough notice earns nothing. How much time a moved duty disturbs is only tested.
- In a list of an officer's duties, the rest check misses no short rest before a duty that hasn't started, and raises no false alarm. Gathering that list is only tested.

**Checked on every save,** which is refused if one is broken: no published roster breaks the minimum rest, every published change is told to its officer and priced as of its publication, and nobody takes more time off than they've earned.

**Only tested:** that a supervisor publishes just what they were shown, time zones and clock changes, mail, and everything on the page. The tests include people acting at once, lost replies, a restart, random edits compared with a plain model, and a quarter's roster for 150 officers.

## Page parts
Every table is extra/data_table, the week's board included. Its `grid` was left, since a day is several fields with a price and not one typed value. So was extra/sortable, since duties have no order to drag them into, and extra/diff_view, which compares text and not shifts.

## Putting it online
For a hosting service, run `stet release --verify --target x86_64-linux-gnu` and then `stet deploy docker`, which adds a Dockerfile and out/backup. Ship everything in out/, and give it these settings. `stet doc DEPLOY BACKUPS` has the rest.
- HOST=0.0.0.0 serves other machines, and PORT is 8080 by default. HOSTS lists the names that people call it by, separated by commas, such as roster.example.com. The server refuses any other, apart from an address or a local name such as localhost.
- STET_BEHIND_PROXY=https says that a proxy in front of it handles TLS. With no proxy, as on a local network, set it to `none`. Passwords and cookies then travel unencrypted.
- DATA is the folder that it saves in, which has to be on a disk that lasts. After the first start, set DATA_THERE=1, so that it won't start empty if that disk is missing. Back it up with `out/backup --from FOLDER --to NEW_FOLDER`, and never with cp.
- ADMIN_EMAIL and ADMIN_PASSWORD add an admin. Use an address that's yours, since its mail can reset the password. If no admin can sign in, a new address adds another.
- SMTP is the mail relay's HOST:PORT, and SMTP_LOGIN is user:password@HOST if it needs a login. MAIL_FROM is the sender's address, and SITE_URL is where a mail's links lead. With none of these, each mail is printed to the log.
