# Duty Roster

Duty Roster is a web app for a police unit's shifts. It prices each change to the roster by how little warning the officer gets, and keeps count of the time off that they've earned.

Planners rearrange shifts in a private draft, which shows what each change would cost and flags too little rest. A supervisor publishes it. Officers are then emailed, see their own duties and what they've earned, and can ask to take that time off. Admins set the scale of prices, the minimum rest and the time zone. NOTES.md has the rules.

## Pricing a first duty
You need Stet, and Node 22.15 or later. Run this in a fresh checkout, which saves its data in data/:

    ADMIN_EMAIL=you@example.com ADMIN_PASSWORD=a-long-password stet run

1. Open http://127.0.0.1:8080, and sign in with that address and password.
2. Under People, press **Invite someone**. Enter Ann and ann@example.com, and press **Send invitation**. The mail is printed in the terminal.
3. Under Roster, press Ann's day that's five days from today, after **Next week** if it isn't shown. Press **Early**, which is 06:00–14:00. The editor says "Costs 2 h if published now", since under 7 days' notice earns 25% of the 8 hours. Press **Save to draft**.
4. Press **Review the draft**, then **Publish**, and then **Publish now**.
5. Open the link in Ann's invitation, which has `/reset#` in it, and set a password. Press **Sign in with it**, and sign in as ann@example.com.

My duties now says "Your roster has changed" and "Earned 2 h", and she has 2 h left to take.

For a real unit, choose the time zone under Rules before you draft a duty.

## Limits
- Each day and each publication is priced by itself. Moving 23:30–07:30 to 00:00–08:00 disturbs 16 hours, and not 30 minutes. Cancelling a duty and adding another later can cost less than replacing it.
- Once a duty has started, nobody can be recalled to it. Someone who is needed after all gets their time off back when it's struck out, and earns nothing more.
- Notice runs whether or not the email arrives, even for someone who hasn't accepted their invitation, and they count as on duty. A mail that fails is only logged, and Publish doesn't warn that mail isn't set up. Supervisors only see "Not seen".
- Nobody is emailed when a request is made, moves or lapses, or when time off is given back or recorded.
- A publication's reason goes to every officer in it. A long link in a reason makes that revision's screen overflow a small phone.
- Grant doesn't warn that the draft changes that duty, though publishing would then end the time off and may cost more. A supervisor's own drafted change stops their publication, with no flag beforehand.
- If only a duty's post changes, the notice doesn't say that its time off stands.
- Searching the draft doesn't narrow what Publish or Discard acts on.
- A screen that's left open only shows that a request has lapsed, or offers Strike out, after the next save or reload.
- Two people with one name look alike everywhere but under People. A name or an address can't be corrected once there's a duty, or once the invitation is accepted. Disable the account and invite them at another address. What they've earned stays with the old one.
- Any admin can demote or disable another, and can lower the minimum rest without warning.
- The time zones' rules are built in, and can go out of date. When your country changes its rules, rebuild with a Stet that has the new ones.

## What's proved
The numbers are those of the rules in NOTES.md. These are proved of every save, even by a feature that's added later:
- Only a planner or above edits the draft, and only an admin changes the rules or anyone's role. Whoever sets ADMIN_EMAIL can add an admin.
- Only a supervisor or above publishes, or records, grants, declines or strikes out time off, and never for themselves (7, 8). Only its officer makes or takes back a request.
- Every published duty that hasn't started has the minimum rest before it (1). † A duty that has started is never changed, and none is added in the past (9).
- Every published change is saved once in its officer's list. It's priced at that moment, on the scale in force, against the hours that they were going to work (3, 18). Nothing else earns time off (2, 15).
- What's been earned is never changed or erased (5), and nobody who has had a duty is renamed or removed (11).
- Nobody takes more than they've earned (10), and no request that's waiting or granted is longer than its duty (16). † Time off is only recorded for a duty that has started, and is no longer than it.
- Until it's over, granted time off only ends if its officer gives it back, or by a publication that tells them and returns all of it (14).
- After the first publication, a new scale waits exactly 168 hours (12). Every change to the scale, the minimum rest or the time zone is recorded for good (13).

A sentence that's followed by † isn't proved of data that another release saved.

These are proved of today's code:
- A change earns the time that it disturbs, at the best rate that its notice is under, rounded up to a minute. On one scale, publishing it later never pays less (4), and changing it back earns at least as much again.
- An officer's totals count all that they've earned and taken, and nothing of anyone else's.
- Publish and Recall go through only for the officers, days, shifts and prices that the supervisor was shown (7). Publish relies on SHA-256 to tell two reviews apart.
- A grant or a decline goes through only for the request that was shown, if it hasn't moved since (17). When Publish changes a duty's hours, its waiting request moves with them, and that step can't fail (18).
- Every reply that an officer gets is the same, whatever the draft holds and whatever their colleagues' duties, compensation and requests are (6). This covers the calls that src/privacy.stet lists, which are all but those about accounts and the list of time zones. It doesn't cover how long a reply takes, or what a supervisor writes as a reason.

The proofs are about the server, and mostly say what can't happen. They trust Stet's store and sign-in, and say nothing of a call that panics, which saves nothing. They also trust the server's clock. Setting it back lets a duty that has started be changed again, and setting it forward cuts a scale's wait short.

Three things are checked as the server runs, and aren't proved. Only a supervisor or above adds or changes someone else, a duty ends within three days of the start of its day, and each duty that a new release finds is saved under its own day.

## What's only tested
Don't rely on a proof for anything that isn't listed above. In particular, these are only tested:
- All that the page shows and sends back, all mail, and signing in.
- That a fair action is accepted, and raises no false alarm about rest.
- Working out when a duty starts and ends in the unit's time zone, and how time off's hours read (19).
- That the draft holds what a planner entered, that the review leaves none of it out, and that an officer is sent the duties and changes that were saved.
- That a request is for the part that was asked for, that a day has only one lot of time off, and that making a request after the review doesn't stop a publication.

The tests have people acting at once, lost replies, restarts, 150 officers, and data from three earlier releases. They also compare random steps with a plain model of the rules, in seven time zones.

## Working on it
    stet prove && stet test --scripts    # checks everything
    stet accept                          # records the saved types, after they change

The server is in src/, the page is in site/, and what both use is in share/. Start with src/duty.stet, which prices a change, and src/publication.stet, which publishes it. The data is in src/state.stet, its rules are in src/rules.stet, and src/access.stet says who may do what. The tests share their helpers in src/helpers.tests. Commit what `stet prove` saves in proofs/.

Every table is extra/data_table, the week's board included. Its `grid` was left, since a day is several fields with a price and not one typed value. So was extra/sortable, since duties have no order to drag them into, and extra/diff_view, which compares text and not shifts.

## Putting it online
For a hosting service, run `stet release --verify --target x86_64-linux-gnu` and then `stet deploy docker`, which adds a Dockerfile and out/backup. Ship everything in out/, and give it these settings. `stet doc DEPLOY BACKUPS` has the rest.
- HOST=0.0.0.0 serves other machines, and PORT is 8080 by default. HOSTS lists the names that people call it by, separated by commas, such as roster.example.com. The server refuses any other, apart from an address or a local name such as localhost.
- STET_BEHIND_PROXY=https says that a proxy in front of it handles TLS. With no proxy, as on a local network, set it to `none`. Passwords and cookies then travel unencrypted.
- DATA is the folder that it saves in, which has to be on a disk that lasts. After the first start, set DATA_THERE=1, so that it won't start empty if that disk is missing. Back it up with `out/backup --from FOLDER --to NEW_FOLDER`, and never with cp. Do that before an upgrade, since a release from before requests followed their duties can't open this one's data.
- ADMIN_EMAIL and ADMIN_PASSWORD add an admin. Use an address that's yours, since its mail can reset the password. If no admin can sign in, a new address adds another.
- SMTP is the mail relay's HOST:PORT, and SMTP_LOGIN is user:password@HOST if it needs a login. MAIL_FROM is the sender's address, and SITE_URL is where a mail's links lead. With none of these, no mail is sent and nobody can be invited. SMTP=log prints each mail to the log instead.
