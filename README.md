# Duty Roster

A police duty roster that prices each revision by how little warning the affected officers get, and tracks the time off that they've earned.

- **Planners** rearrange the week in a private draft. Each edit shows its price against what the officer was last told to work. Too little rest is flagged, and so is a change that would end time off.
- **Supervisors** review the draft, see when its price will next rise, and publish all of it or just the urgent part. They see who has read their changes. They grant or decline requests under Time off, and from an officer's own page there they recall them, or record time off from a duty that has started.
- **Officers** are emailed at each publication, and see their own duties, changes and compensation. They ask for time off from a duty under My duties, and withdraw it or give it back under My time off. A request that's waiting follows its duty to new hours.
- **Admins** set the scale, the minimum rest and the time zone, and give out roles. After the first publication a new scale waits 168 hours. Everyone sees it under Rules, with a list of every change to the rules. Any admin can demote or disable another.

NOTES.md has the rules, and what was decided where the brief is silent.

## Limits
- A move across midnight is two changes. Moving 23:30–07:30 to 00:00–08:00 is priced as 16 hours disturbed, and not as 30 minutes.
- Each publication is priced by itself, so two can cost less than one. At 21 hours' notice, replacing 06:00–10:00 with 10:00–22:00 earns 12 hours, but cancelling it and then adding the new duty earns 10.
- Once a duty has started, nobody can be recalled to it. Someone who is needed after all gets their time off back afterwards, when a supervisor strikes it out, and earns nothing more.
- Notice runs whether or not the email arrives. Supervisors only see that the change is "Not seen".
- Nobody is emailed when a request is made, moves or lapses, or when time off is given back. A screen that's left open shows a request as waiting past its duty's start, until the next save or reload, but it can't be granted then. It takes a save or a reload for Strike out to appear, too.
- A name or an address can't be corrected once there's a duty, or once the invitation is accepted. Disable the account and invite them afresh, at another address. What they've earned stays with the old one.

## Starting it
    ADMIN_EMAIL=you@example.com ADMIN_PASSWORD=a-long-password stet run --watch

Open http://127.0.0.1:8081 and sign in. Choose the time zone under Rules, and invite the unit under People. Their invitations are printed in the terminal. This and the tests need Node 22.15 or later.

    stet prove && stet test --scripts    # checks everything
    stet accept                          # records the saved types, after they change

The server is in src/, the page in site/, and what both use in share/. Start with src/duty.stet, which prices a change, src/state.stet, which has the data and its rules, and src/access.stet. Commit what `stet prove` saves in proofs/.

## What's proved, and what's tested
The numbers are those of the rules in NOTES.md. The proofs share these gaps:
- **They're about the server.** What the page shows and sends back, and all mail, are only tested. So where they say that an officer is told of a change, it's saved in that officer's list of changes.
- **They mostly say what can't happen.** That a fair action is accepted is only tested, and that includes raising no false alarm about rest.
- **They take a duty's start and end as given.** Working those out from its hours, in the unit's time zone and when the clocks change, is only tested.
- **They trust the server's clock.** If it's set back, a duty that has started can be changed again, a request that lapsed then is waiting again, and notice is overstated. If it's set forward, a scale's wait is cut short.
- **They trust Stet's store and sign-in,** and say nothing of a call that panics, which saves nothing.

### Proved of everything that's saved
These hold even for a feature that's added later, and each is also checked on every save (src/state.stet and src/guarantees.stet). Those marked † aren't proved of data that another release saved.

Who may do what:
- Only a planner or above edits the draft, and only an admin changes the rules.
- Only a supervisor or above publishes, or records, grants, declines or strikes out time off, and never for themselves (7, 8).
- Only its officer makes or withdraws a request, or gives back what was granted.

The roster:
- Every published duty that hasn't started has the minimum rest before it, even when the minimum is raised (1). †
- A duty that has started is never changed, and none is added in the past (9).
- The time zone can't be changed while there's a duty.
- Someone who has a duty, or has ever had a published one, is never renamed or removed (11).

What's earned:
- Every published change is told to its officer, once. It's priced as of that moment, on the scale in force, against the hours that they were going to work (3). A waiting request doesn't alter those (18).
- Nothing else earns time off. Editing the draft doesn't (2), and nor does making, withdrawing or answering a request, or giving time off back (15).
- What's been earned is never changed or erased (5).

Time off:
- Nobody takes more than they've earned, counting what's granted and what's recorded (10). †
- Time off is only recorded for a published duty that has started, and is no longer than it (16). After that it can only be struck out.
- A request that's waiting or granted is for its duty as it's published now, and is no longer than it (16). †
- A request is never removed. Its hours only change while it's waiting, when another supervisor publishes new hours for its duty. It's then for the same minutes at the same end, or for all of the duty if it was made for a whole one or no longer fits.
- Until all of it has passed, granted time off only ends if its officer gives it back, or by a publication that tells them so, and neither can happen once its duty has started. All of it is then returned (14). Only when it's over can a supervisor strike it out, which returns it but earns nothing.

The rules:
- After the first publication, a new scale applies exactly 168 hours after it's saved. Until then, changes are priced on today's scale or one that was already waiting (12).
- Each change to the scale, the minimum rest or the time zone, and each withdrawal of a scale, is recorded with who, when, and the rules before and after. Nothing else is recorded there, and no record is altered or removed (13).
- A new scale has at most 20 bands.

### Proved of the price
These are in src/duty.stet, share/scale.stet, src/policy.stet, src/rise.stet and src/compensation.stet.
- Notice runs to the old start or the new one, whichever is earlier.
- A change disturbs the free time that's lost or the duty that's spared, whichever is more. It earns that time at the best rate of any band that the notice is under, rounded up to a whole minute.
- If a change ends time off, the old duty counts as just the hours that were left to work, or as a day off if there were none. So a recall disturbs just the time off.
- On any one scale, publishing a change later never pays less (4), and changing the hours back earns at least as much again.
- Disturbing even a minute at short notice earns something, and a change with enough notice earns nothing.
- Everyone who opens the rules is sent the scale in force, and any that's waiting, with its time (12).
- The time that's found for a price's next rise is the first at which the changes will cost more than now, allowing for a waiting scale. If none is found, they never will.
- An officer's totals count all that they've earned and taken, and nothing of anyone else's.

### Proved of a supervisor's decisions
These are in src/review.stet, src/proposal.stet, src/publication.stet, src/request_rows.stet, src/recall.stet and src/decisions.stet.
- Publish publishes just what the supervisor reviewed: the same officers, days, shifts and prices, and the same amounts of time off returned (7). This relies on SHA-256 to tell two reviews apart.
- When Publish changes a duty's hours, its waiting request follows them, and its granted time off ends. A cancellation lapses the request, or ends the time off. Requests for other duties are left alone.
- Publish is never refused at the step that moves or lapses a request (18). That nothing else about a request stops it, such as being made after the review, is only tested.
- A recall is for the officer, day, shift and price that the supervisor agreed to.
- A grant or a decline only goes through for the request that the supervisor was shown, and only if it hasn't moved since. It leaves its hours as they were (17). That it saves the answer and the reason that they gave is only tested.

### Proved of roles and privacy
These are in src/main.stet, src/people.stet, src/access.stet and src/privacy.stet.
- Only an admin changes anyone's role, even by an invitation. Whoever sets ADMIN_EMAIL can add an admin.
- Only a planner or above can read the draft, or someone else's compensation or requests.
- Every reply or refusal that an officer gets is the same, whatever the draft holds and whatever their colleagues' duties, compensation, requests and time off are. That includes counts and the order of lists (6).
- Nothing of an officer's own is changed by editing the draft (2), by a colleague's time off or requests, or by publishing while they have nothing in the draft.

The last two cover the calls that src/privacy.stet lists. Today that's all of them but those about accounts and the list of time zones. A test fails if a new call is open to officers, and says to add it to the proofs. They don't cover how long a reply takes, or what a supervisor writes as a reason. The rules are no secret, and a scale that has to wait shows that something has been published.

### Checked when it runs, and not proved
- Only a supervisor or above adds or changes someone else.
- A duty ends within three days of the start of its day, which the search for short rests relies on.
- When a release starts, each duty that it finds is saved under its own day. The proof of the minimum rest relies on that, and it's proved to stay true from then on.

### Also only tested
- That the draft holds what a planner entered, and that the review leaves none of it out. Swapping, repeating a week and discarding.
- That the duties and changes that an officer is sent are the ones that were saved.
- That a request is for the part that was asked for, and that the hours shown for it are right, with their weekday if they begin on the next day (19).
- That a day has only one lot of time off, and that nobody can ask for more than is left after their waiting requests.
- That Publish is refused if time off was granted or has ended since the review, where that alters neither the prices nor the time off returned.
- That a recall leaves the draft alone.
- That the scale that waits is the one that the admin entered, that its time is shown right, and that changing only the rest or the zone keeps it.
- The board's prices, flags and counts of who's on duty, the editor's warnings, when Strike out is offered, searching the changes, the draft's warning of a rise, the list of waiting requests, the list of changes to the rules, which duty is shown as next, who has the My duties link, and accounts.

The tests include people acting at once, lost replies, a restart, scenes that are played with and without a secret, the widest post and the most links on screens of several widths, the roster's headings as it's scrolled in large windows, a quarter's roster for 150 officers, and data that the last three releases saved. Random edits, publications, discards, new rules, waiting scales, requests, grants, recalls, strike-outs and recorded time off are compared with a plain model (src/plain_model.tests), to the minute, in seven time zones and over four changes of the clocks.

## Page parts
Every table is extra/data_table, the week's board included. Its `grid` was left, since a day is several fields with a price and not one typed value. So was extra/sortable, since duties have no order to drag them into, and extra/diff_view, which compares text and not shifts.

## Putting it online
For a hosting service, run `stet release --verify --target x86_64-linux-gnu` and then `stet deploy docker`, which adds a Dockerfile and out/backup. Ship everything in out/, and give it these settings. `stet doc DEPLOY BACKUPS` has the rest.
- HOST=0.0.0.0 serves other machines, and PORT is 8080 by default. HOSTS lists the names that people call it by, separated by commas, such as roster.example.com. The server refuses any other, apart from an address or a local name such as localhost.
- STET_BEHIND_PROXY=https says that a proxy in front of it handles TLS. With no proxy, as on a local network, set it to `none`. Passwords and cookies then travel unencrypted.
- DATA is the folder that it saves in, which has to be on a disk that lasts. After the first start, set DATA_THERE=1, so that it won't start empty if that disk is missing. Back it up with `out/backup --from FOLDER --to NEW_FOLDER`, and never with cp. Do that before an upgrade, since a release from before requests followed their duties can't open this one's data.
- ADMIN_EMAIL and ADMIN_PASSWORD add an admin. Use an address that's yours, since its mail can reset the password. If no admin can sign in, a new address adds another.
- SMTP is the mail relay's HOST:PORT, and SMTP_LOGIN is user:password@HOST if it needs a login. MAIL_FROM is the sender's address, and SITE_URL is where a mail's links lead. With none of these, no mail is sent and nobody can be invited. SMTP=log prints each mail to the log instead.
