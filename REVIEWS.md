# Reviews

## 9 January 2027, at db510a5
Three small bugs. I found no fault in prices, balances, the minimum rest or officers' privacy.

The cases begin as those in TICKET.md do: it's Monday 1 March 2027 at 09:00, and Sam has published 06:00–14:00 for Ann and Bo from Tuesday to Saturday.

### Bugs, worst first
1. **README.md's way to correct a name is refused.**
   - Input: Ann should have been Anne. Sam disables her under People, and invites "Anne" at ann@example.com.
   - Right answer: she's invited. Under Limits, README.md says of a wrong name, "Disable the account and invite them afresh."
   - What it did: refused with "That name or email address already has an account.", for an admin too. So the name can only be corrected for someone who has a second address, and Sam learns that after he has signed her out.
2. **The day's editor doesn't warn of too little rest if the hours entered are the published ones.**
   - Input: publish 14:00–22:00 for Ann's Friday and Saturday, and then draft 06:00–14:00 for both. Open her Friday, and press Late.
   - Right answer: a warning that this leaves 8 h before Saturday's drafted duty. SPEC.md has too little rest flagged, and with an end of 22:01 the editor does warn of 7 h 59 min.
   - What it did: said only "That's what they were last told, so it costs nothing." The board flags "8 h rest" once it's saved.
3. **A reason with a link in it makes its revision's screen wider than a small phone.**
   - Input: publish with the reason `See https://intranet.example/operations/2027/march/football-match-day-deployment-order-revision-three-final-FINAL_copy_0123456789_0123456789`, and open that revision under Published at 320 px.
   - Right answer: it fits, as the list of revisions and the officer's Time off page do at that width.
   - What it did: the page scrolls sideways.

### For the owner to decide
I saw each of these, and none breaks a rule in NOTES.md. Those that could hurt most come first.
- **Granted time off can be taken away for nothing, with no word, once its duty has started** (rule 14 stops there). Ann has 10:00–14:00 off on Tuesday. Recalling her at 05:59 costs 4 h. At 06:01 Sam can strike it out instead, which returns the 4 h and earns nothing. My duties then has her working until 14:00, and she gets no email and no "Your roster has changed".
- **Hours after midnight are shown under the day before.** Ann asks for the last 3 h of Saturday's 22:00–06:00. The waiting list, the Grant dialog and her Time off page say Sat 6 Mar and 03:00–06:00, without the duty's hours. Sam can take that for Saturday morning, and grant Sunday morning.
- **A request's moving or lapsing isn't told.** When Ann's Friday is moved or cancelled, the notice says nothing of her request. That was part of the ticket's complaint, though not of what it asks for.
- **A request for part of a duty can become one for all of it** (the open question in NOTES.md). Cut Friday to 06:00–08:00, and her last 3 h become 06:00–08:00. Once that's granted, she isn't on duty that day.
- **Grant doesn't say that the draft changes that duty.** Sam grants Ann's Friday while 07:00–15:00 is drafted for it. Publishing then ends the time off, and costs 2 h where it would have cost 15 min. Only the draft and the board flag that.
- **Recording time off tells nobody.** A minute into Ann's Tuesday, Sam can take 8 h from her balance. She gets no email, and only sees it if she looks.
- **The minimum rest can be lowered at once,** though a new scale waits 168 hours. After an admin set it to 1 h, Sam published 21:00–05:00 before a 06:00 start. The change is listed under Rules.
- **A refused email is only logged.** With Ann's mailbox answering 550, the server gave up at once, and her notice ran. Supervisors only see "Not seen". Her colleagues' mail wasn't held up.
- **One reason goes to everyone in a publication.** Ann was shown "Covering for Bo, who is off sick". The field's label does warn of that.
- **The same change can have two prices,** as README.md's Limits say. Replacing 06:00–10:00 with 10:00–22:00 earned 12 h, and cancelling and then adding earned 10 h. Moving Saturday's 23:00–07:00 an hour later, across midnight, earned 4 h, where an hour's move within the day would earn 15 min.
- **Setting the server's clock back reopens the past.** With it 3 h back, Sam cancelled a duty that had started, and a lapsed request was waiting again.

### Also tried, with no fault
- On the built server: whole and part requests moved over both of London's clock changes, onto duties of 1 min and of nearly 25 h, and in 2040 and 9999. Forty races of two grants and a publication, each with just one winner. Two admins disabling each other. An officer and a stranger calling for others' data. Extreme numbers and dates.
- A year for 400 officers in Europe/London, with 20 bands: 104,000 changes are reviewed in 0.7 s and published in 1.9 s. Its 1,300 moved requests and the balances outlasted a kill. A store that's cut short is refused at the start.
- In scenes: bad numbers in the form for asking, and a duty, a price or the draft changing under the Ask, Decline, Recall, Publish and Discard dialogs, with late requests and a lost reply. A request that lapses while Grant is open.
- In Chromium: typing "Only up to" a key at a time, and with a two-digit year, and the main screens at 320 and 800 px. A draft's edit sent nothing to an officer's open page.
