# Duty Roster

A police duty roster that prices each revision by how little warning the affected officers get, and tracks the time off that they've earned.

- **Planners** rearrange the week in a private draft. Each edit shows its price against what the officer was last told to work. Too little rest is flagged, and so is a change that would end time off.
- **Supervisors** review the draft, see when its price will next rise, and publish all of it or just the urgent part. They see who has read their changes. They grant or decline requests under Time off, and from an officer's own page there they recall them, or record time off from a duty that has started.
- **Officers** are emailed at each publication, and see their own duties, changes and compensation. They ask for time off from a duty under My duties, and withdraw it or give it back under My time off. A request that's waiting follows its duty to new hours.
- **Admins** set the scale, the minimum rest and the time zone, and give out roles. After the first publication a new scale waits 168 hours. Everyone sees it under Rules, with a list of every change to the rules. Any admin can demote or disable another.

NOTES.md has the rules, and what was decided where the brief is silent.

## Limits
- A move across midnight is two changes. Moving 23:30–07:30 to 00:00–08:00 is priced as 16 hours disturbed, and not as 30 minutes.
- Each publication is priced by itself, so two can cost less than one. At 21 hours' notice, replacing 06:00–10:00 with 10:00–22:00 earns 12 hours, but cancelling it and then adding the new duty earns 10.
- Notice runs whether or not the email arrives. Supervisors only see that the change is "Not seen".
- Nobody is emailed when a request is made, moves or lapses, or when time off is given back. A screen that's left open shows a request as waiting past its duty's start, until the next save or reload, but it can't be granted then.
- A name or an address can't be corrected once there's a duty, or once the invitation is accepted. Disable the account and invite them afresh. What they've earned stays with the old one.

## Starting it
    ADMIN_EMAIL=you@example.com ADMIN_PASSWORD=a-long-password stet run --watch

Open http://127.0.0.1:8081 and sign in. Choose the time zone under Rules, and invite the unit under People. Their invitations are printed in the terminal. This and the tests need Node 22.15 or later.

    stet prove && stet test --scripts    # checks everything
    stet accept                          # records the saved types, after they change

The server is in src/, the page in site/, and what both use in share/. Start with src/duty.stet, which prices a change, src/state.stet, which has the data and its rules, and src/access.stet. Commit what `stet prove` saves in proofs/.

## What's proved, and what's tested
The numbers are those of the rules in NOTES.md. Every proof takes Stet's word for its store and its sign-in, and says nothing of a call that panics, which saves nothing.

**Proved for every mutation,** even one that's added later (src/state.stet and src/guarantees.stet). Each is also checked on every save.
- Only a planner or above edits the draft, only a supervisor or above publishes or records, grants, declines or strikes out time off, and only an admin changes the rules. Nobody publishes their own duties or does any of that to their own time off (7, 8). Only its officer makes, withdraws or gives back a request, and only another supervisor moves one.
- No mutation leaves a published duty that hasn't started with less than the minimum rest after any earlier one, whether by publishing or by raising the minimum (1).
- Every published change is in a bulletin to its officer, once. It's priced against the duty that it replaced, less any time off that it ended, on the scale in force, as of the moment of publication. Nothing else earns time off (2, 3). Only granted time off counts there, so a waiting request alters no price (18).
- What a publication has earned is never changed or erased (5).
- A duty that has started is never changed, and none is added in the past (9). The time zone is fixed while there's a duty.
- Nobody takes more time off than they've earned, counting what's granted and what's recorded (10). What's been recorded can only be struck out.
- Until its duty starts, granted time off only ends if its officer gives it back, or by a publication that tells them so and is priced as above. Then none of it counts as taken. It's only struck out once its duty has started (14).
- A mutation that makes, withdraws, grants, declines or gives back a request earns nobody anything (15).
- Time off is only recorded for a published duty that has started, and is no longer than it. A request that's waiting or granted is for the hours that are published now, and is no longer than them (16).
- A request is never removed, and never changes what it asks for. Its hours only change while it's waiting, when its duty's do, and each such move is counted. It's then for the same minutes at the same end, or for all of the duty if it was made for all of one or no longer fits.
- Someone who has a duty, or has ever been told of one, is never renamed or removed (11).
- Once anything has been published, no mutation replaces the scale in force, and a new one applies exactly 168 hours after it's saved. So for the next 168 hours, the scale is today's or one that was already waiting (12).
- Each change to the scale, the minimum rest or the time zone, and each withdrawal, saves one record of who, when, and the rules before and after. Nothing else adds one, and none is ever altered or removed (13).
- A new scale has at most 20 bands.

All of these trust the server's clock. If it's set back, a duty that has started can be changed again, and the notice is overstated. If it's set forward, a scale's wait is cut short. The proofs of 1, 10 and a request's length show that a new unit keeps the rule and that no mutation breaks it, so they don't cover rows that another release saved. The first two rest on each duty's being saved under its own day, which is proved too, and tested when a release starts.

**Proved of roles** (src/main.stet and src/people.stet): only an admin's call changes anyone's role, even by an invitation. Whoever sets ADMIN_EMAIL can add an admin.

**Proved of the price** (src/duty.stet and share/scale.stet):
- A change that ends time off is priced on the old duty less just those minutes, or on a day off if they were all of it. A recall disturbs just the time off.
- Notice runs exactly to the earlier of the old and new starts. A change disturbs the free time that's lost or the duty that's spared, whichever is more. It earns the best rate of any band that the notice is under, rounded up to a whole minute.
- On the same scale, publishing a change later never pays less (4), and changing the hours to work back earns at least as much again. Disturbing even a minute at short notice earns something, and a change with enough notice earns nothing.
- Anyone who asks for the rules is sent the scale that will price a publication at each time to come, unless an admin changes it (12, in src/policy.stet).
- The next rise that's found for some changes is the first moment at which they'll cost more than now, allowing for a waiting scale. If none is found, they never will (src/rise.stet).
- An officer's totals count all of their own rows, and nobody else's.

**Proved of publishing** (7, in src/review.stet and src/proposal.stet): the review lists just the changes of its quote, and Publish moves just the changes that have the quote that was sent back. Short of a collision in SHA-256, a quote only fits the same officers, days, shifts and prices, and the same amounts of time off returned. Where Publish changes a duty's hours, a waiting request moves to them and granted time off ends. It lapses a request only by a cancellation, and leaves all others alone. The step that does this refuses nothing to a supervisor (18, in src/bookings.stet). A recall is for the officer, day, shift and price that were sent back (src/recall.stet). That the page draws these and sends them back is only tested.

**Proved of an answer** (17, in src/decisions.stet): a grant or a decline only goes through for the request and the count of moves that were sent back, and leaves its hours as they were. So it's refused after any move since. That the list and the page show a request's hours with that count, and send it back, is only tested.

**Proved of what an officer can learn** (2 and 6, in src/privacy.stet):
- Each reply and refusal that they get is the same whatever is in the draft, and whatever a colleague's duties, compensation, requests and time off are. That covers any count or order.
- Editing the draft, anything that's done to a colleague's time off or requests, and publishing the draft while they have nothing drafted all leave their own rows as they were.
- Only a planner or above can open a saved row of the draft, or of someone else's compensation or requests.

The first two cover the exports that privacy.stet lists, which today are all that take `db`, apart from those in src/people.stet that take `Staff`. A test fails if any new export is open to officers, until it's listed in src/access.tests, which says to add it to the proofs. They say nothing of how long a reply takes, of mail, or of what a supervisor writes as a reason. The rules and their list are no secret, and a scale that has to wait shows that something has been published.

**Checked when it runs,** and not proved: only a supervisor adds or changes someone else, and a duty ends within three days of its day's start in UTC, which the look back for short rests relies on.

**Only tested:**
- Turning a shift's hours into instants, in the unit's time zone and when the clocks change. The proofs above take those instants as given.
- That a fair request is accepted, since a server that refused everything would keep most of these rules. That includes raising no false alarm about rest.
- That the draft holds what a planner entered, and that the review leaves none of it out.
- That the duties and changes that an officer is sent are the ones that were saved.
- That a request is for the part that was asked for, and how its hours read on the clock. That a day has only one lot of time off, and that waiting requests are held against what's left, as the form says.
- That nothing else about a waiting request stops a publication, such as its being made after the review (18).
- That Publish is refused after a grant or an ending that leaves its prices and the time off returned as they were, and that a recall leaves the draft alone.
- That the scale that waits is the one that the admin entered, and that changing only the rest or the zone keeps it.
- Turning the records of changes to the rules into the list that people read, and the draft and its next rise into the warning.
- Swapping, repeating a week, the board's prices, flags and counts of who's on duty, the list of waiting requests, the next duty's passing over a day that's all off, who has the My duties link, accounts, mail, and everything on the page.

The tests include people acting at once, lost replies, a restart, scenes that are played with and without a secret, the widest post and the most links on screens of several widths, a quarter's roster for 150 officers, and data that the last two releases saved. Random edits, publications, discards, new rules, waiting scales, requests, grants, recalls and recorded time off are compared with a plain model (src/plain_model.tests), to the minute, in seven time zones and over four changes of the clocks.

## Page parts
Every table is extra/data_table, the week's board included. Its `grid` was left, since a day is several fields with a price and not one typed value. So was extra/sortable, since duties have no order to drag them into, and extra/diff_view, which compares text and not shifts.

## Putting it online
For a hosting service, run `stet release --verify --target x86_64-linux-gnu` and then `stet deploy docker`, which adds a Dockerfile and out/backup. Ship everything in out/, and give it these settings. `stet doc DEPLOY BACKUPS` has the rest.
- HOST=0.0.0.0 serves other machines, and PORT is 8080 by default. HOSTS lists the names that people call it by, separated by commas, such as roster.example.com. The server refuses any other, apart from an address or a local name such as localhost.
- STET_BEHIND_PROXY=https says that a proxy in front of it handles TLS. With no proxy, as on a local network, set it to `none`. Passwords and cookies then travel unencrypted.
- DATA is the folder that it saves in, which has to be on a disk that lasts. After the first start, set DATA_THERE=1, so that it won't start empty if that disk is missing. Back it up with `out/backup --from FOLDER --to NEW_FOLDER`, and never with cp. Do that before an upgrade, since a release from before requests followed their duties can't open this one's data.
- ADMIN_EMAIL and ADMIN_PASSWORD add an admin. Use an address that's yours, since its mail can reset the password. If no admin can sign in, a new address adds another.
- SMTP is the mail relay's HOST:PORT, and SMTP_LOGIN is user:password@HOST if it needs a login. MAIL_FROM is the sender's address, and SITE_URL is where a mail's links lead. With none of these, each mail is printed to the log.
