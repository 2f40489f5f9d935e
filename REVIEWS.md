# Reviews

## 9 January 2027, at db510a5
Three small bugs. I found no fault in prices, balances, the minimum rest or officers' privacy.

The cases begin as those in TICKET.md do: it's Monday 1 March 2027 at 09:00, and Sam has published 06:00–14:00 for Ann and Bo from Tuesday to Saturday.

### Bugs, worst first
1. **README.md's way to correct a name is refused.**
   - Input: Ann should have been Anne. Sam disables her under People, and invites "Anne" at ann@example.com.
   - Right answer: she's invited. Under Limits, README.md says of a wrong name, "Disable the account and invite them afresh."
   - What it did: refused with "That name or email address already has an account.", for an admin too. So the name can only be corrected for someone who has a second address, and Sam learns that after he has signed her out.
2. **The day's editor doesn't warn of too little rest if the hours entered are the published ones.**
   - Input: publish 14:00–22:00 for Ann's Friday and Saturday, and then draft 06:00–14:00 for both. Open her Friday, and press Late.
   - Right answer: a warning that this leaves 8 h before Saturday's drafted duty. SPEC.md has too little rest flagged, and with an end of 22:01 the editor does warn of 7 h 59 min.
   - What it did: said only "That's what they were last told, so it costs nothing." The board flags "8 h rest" once it's saved.
3. **A reason with a link in it makes its revision's screen wider than a small phone.**
   - Input: publish with the reason `See https://intranet.example/operations/2027/march/football-match-day-deployment-order-revision-three-final-FINAL_copy_0123456789_0123456789`, and open that revision under Published at 320 px.
   - Right answer: it fits, as the list of revisions and the officer's Time off page do at that width.
   - What it did: the page scrolls sideways.

### For the owner to decide
I saw each of these, and none breaks a rule in NOTES.md. Those that could hurt most come first.
- **Granted time off can be taken away for nothing, with no word, once its duty has started** (rule 14 stops there). Ann has 10:00–14:00 off on Tuesday. Recalling her at 05:59 costs 4 h. At 06:01 Sam can strike it out instead, which returns the 4 h and earns nothing. My duties then has her working until 14:00, and she gets no email and no "Your roster has changed".
- **Hours after midnight are shown under the day before.** Ann asks for the last 3 h of Saturday's 22:00–06:00. The waiting list, the Grant dialog and her Time off page say Sat 6 Mar and 03:00–06:00, without the duty's hours. Sam can take that for Saturday morning, and grant Sunday morning.
- **A request's moving or lapsing isn't told.** When Ann's Friday is moved or cancelled, the notice says nothing of her request. That was part of the ticket's complaint, though not of what it asks for.
- **A request for part of a duty can become one for all of it** (the open question in NOTES.md). Cut Friday to 06:00–08:00, and her last 3 h become 06:00–08:00. Once that's granted, she isn't on duty that day.
- **Grant doesn't say that the draft changes that duty.** Sam grants Ann's Friday while 07:00–15:00 is drafted for it. Publishing then ends the time off, and costs 2 h where it would have cost 15 min. Only the draft and the board flag that.
- **Recording time off tells nobody.** A minute into Ann's Tuesday, Sam can take 8 h from her balance. She gets no email, and only sees it if she looks.
- **The minimum rest can be lowered at once,** though a new scale waits 168 hours. After an admin set it to 1 h, Sam published 21:00–05:00 before a 06:00 start. The change is listed under Rules.
- **A refused email is only logged.** With Ann's mailbox answering 550, the server gave up at once, and her notice ran. Supervisors only see "Not seen". Her colleagues' mail wasn't held up.
- **One reason goes to everyone in a publication.** Ann was shown "Covering for Bo, who is off sick". The field's label does warn of that.
- **The same change can have two prices,** as README.md's Limits say. Replacing 06:00–10:00 with 10:00–22:00 earned 12 h, and cancelling and then adding earned 10 h. Moving Saturday's 23:00–07:00 an hour later, across midnight, earned 4 h, where an hour's move within the day would earn 15 min.
- **Setting the server's clock back reopens the past.** With it 3 h back, Sam cancelled a duty that had started, and a lapsed request was waiting again.

### Also tried, with no fault
- On the built server: whole and part requests moved over both of London's clock changes, onto duties of 1 min and of nearly 25 h, and in 2040 and 9999. Forty races of two grants and a publication, each with just one winner. Two admins disabling each other. An officer and a stranger calling for others' data. Extreme numbers and dates.
- A year for 400 officers in Europe/London, with 20 bands: 104,000 changes are reviewed in 0.7 s and published in 1.9 s. Its 1,300 moved requests and the balances outlasted a kill. A store that's cut short is refused at the start.
- In scenes: bad numbers in the form for asking, and a duty, a price or the draft changing under the Ask, Decline, Recall, Publish and Discard dialogs, with late requests and a lost reply. A request that lapses while Grant is open.
- In Chromium: typing "Only up to" a key at a time, and with a two-digit year, and the main screens at 320 and 800 px. A draft's edit sent nothing to an officer's open page.

## 9 January 2027, a second look, at e78642a
Three more small bugs, in putting it online and in a large unit's screens. None touches prices, balances, the minimum rest or privacy. The code hasn't changed since the review above, so its findings still stand, and aren't repeated here.

### Bugs, worst first
1. **With no mail settings, mail isn't printed to the log as README.md says, and nobody can join.**
   - Input: start the program that `stet release` or `stet build` makes, with ADMIN_EMAIL and ADMIN_PASSWORD, and with none of SMTP, SMTP_LOGIN, MAIL_FROM and SITE_URL. Sign in, and invite Ann.
   - Right answer: her invitation is in the log. Under "Putting it online", README.md says, "With none of these, each mail is printed to the log."
   - What it did: refused with "This site can't send email yet.", as it does a forgotten password. With officers already there, a publication went through, and its mail wasn't printed. The log does warn at the start, and SMTP=log works, but README.md doesn't mention that.
2. **Scrolling down the roster hides which day each column is.**
   - Input: with 12 officers, open Roster at 1280 × 800 and scroll to the end. With more than 25 that's how to reach the next page. It's the same with 61 at 1920 × 1080 and at 1024 × 768.
   - Right answer: the days can be read. A click with a brush saves without naming the day, and site/src/board_screen.css says, "The days' headings stay in view in a long roster."
   - What it did: the headings are wholly behind the top bar, and no date or count of who's on duty is on the screen. They're still hidden after pressing Page 3.
3. **Searching the changes for a day, as it's shown, finds nothing.**
   - Input: draft new hours for Ann's Wednesday 3 March and Bo's Thursday 4 March. Under Draft, type `Wed 3 Mar` in Search.
   - Right answer: her row, whose Day says "Wed 3 Mar". A supervisor who checks a long draft this way is led to think that it leaves that day alone.
   - What it did: "No results", as for `Wed`, though `2027-03-03` finds it. `3 Mar` finds both rows. A revision under Published finds nothing for such a day either. Neither finds a post, such as `Custody`.

### For the owner to decide
I saw each of these, and none breaks a rule in NOTES.md. Those that could hurt most come first.
- **Two people with one name can't be told apart.** Inviting a second Ann gives no warning. The roster, "Swap with…" and the balances then have two rows that say "Ann", and only People has their addresses. Once she has a duty, she can't be renamed. Every admin that ADMIN_EMAIL adds is called "Admin".
- **Someone who can't sign in is counted as on duty, with no flag.** Cy's invitation has expired, and Sam publishes a duty for him for the next day. His notice runs, but his mail leads to a sign-in that he has no password for, and "Forgot your password?" sends him nothing. People still says "Invited". Disabling and then enabling someone also ends their link.
- **Publish doesn't say when the site can't send mail,** though inviting does. After a restart without SITE_URL, a publication for 300 officers went through and told none of them, while their notice ran. The log's warning speaks only of invitations and passwords. The mails went once the setting was back.
- **A new post reads like a recall to someone who has that day off.** Ann has all of a duty off, and only its post is changed. She's told "06:00–14:00, Custody" becomes "06:00–14:00, Court", with nothing there to say that her time off stands.
- **Search doesn't narrow Discard.** With the draft searched for Ann, Discard also removed Bo's hidden change, and that can't be undone. Its question does give the full count.
- **A supervisor's own drafted change stops their whole publication, with no flag.** Ann is promoted, and her Wednesday's cancellation is in the draft with a change for Bo. Publish is offered, and only refused after she confirms, without naming the day.
- **The time zones' rules are built into the program** (2026f today), and README.md doesn't say to rebuild when a country changes its clocks. This one is from `stet doc tzdata`, and I didn't see it go wrong.

### Also tried, with no fault
- Mail, through a relay on the released server: 300 invitations, odd addresses, and SITE_URL with a slash or a path. A relay that hung, a kill, and then a relay that was busy: each of 300 officers still got one mail.
- Accounts: an expired invitation that's sent again keeps its compensation. ADMIN_EMAIL set to an officer's address gives no role. An open screen is cleared when its user is demoted or disabled, and Back shows nothing after signing out. DATA_THERE=1 refuses an empty folder.
- The length and notice of 7,206 duties, in all 598 zones and around each change of the clocks in the next year, against Python's zoneinfo. 583 zones agree. The other 15 seem to differ only because Python's rules are older (2025b), which I couldn't confirm.
- After 1,500 publications, the pages of an officer's statement and of Published add up to the balances.
- In scenes: two admins in the rules' form, a scale replaced under Withdraw, bad bands and usual shifts, painting on a slow or dead network, Publish during an Undo, a repeated or lost Record, and odd addresses of screens.
- In Chromium: paging 61 officers and 26 waiting requests, names with accents and apostrophes, printing the roster, and ten windows at once.

Not tried: `stet deploy docker` and out/backup, and the checking that `stet release --verify` adds, since this toolchain lacks their tools.

### The gate sometimes fails in test/play.sh, through no fault of the program
It did so when this review was first submitted, with "screenshots.mjs stopped: Error: ENOTEMPTY: directory not empty, rmdir '…/browser-…/Default'". That's the toolchain's script removing the browser's folder, probably while Chromium is still writing there. It happened again in 1 of 2 whole gates on a clean clone, and in 1 of 25 repeats of the scripts. With the disk kept busy, an untouched starter failed so in 8 of 52 runs, and this project in 3 of 8. With TMPDIR on a file system in memory, none of 8 such runs failed, but each left a folder of Chromium's behind. test/play.sh is the starter's own, and is unchanged.
