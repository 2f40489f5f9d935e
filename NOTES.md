# Notes

## Rules that must always hold
Who may do what. Each role may also do all that those above it may.

| Role | May |
|-|-|
| Officer | See their own published duties, changes and compensation, the rules, any waiting scale and the list of changes to the rules. Say that they've seen a change. Ask for time off, withdraw the request, and give back what was granted. |
| Planner | See and edit the draft. See everyone's duties, compensation and requests, and what has been published. |
| Supervisor | Publish, and recall someone from time off. Grant, decline, record and strike out time off. Invite officers, and disable officers and planners. |
| Admin | Set the scale, the minimum rest and the time zone. Withdraw a waiting scale. Give out roles. |

1. No published roster gives an officer less than the minimum rest between two duties. So the minimum can't be raised while a published duty that hasn't started would break it.
2. Notice is measured from publication. Editing the draft earns nothing, and changes nothing that an officer sees.
3. Every published change is told to its officer, and priced against what they were last told to work.
4. On any one scale, shorter notice never pays less for the same change.
5. Compensation that's been earned is never changed or erased, even if the duty is changed back.
6. Officers never see the draft, or a colleague's compensation or requests.
7. Only a supervisor publishes, and only the changes and the price that they were shown.
8. Nobody publishes a change to their own duties, or records, grants or declines their own time off.
9. A duty that has started is never changed, and none is added in the past. A drafted change that's left until then has to be undone before the rest can be published.
10. Nobody takes more time off than they've earned. What's taken is what's been granted and what's been recorded.
11. An officer's duties and compensation stay under the same name. So once they have a drafted duty or have ever had a published one, their invitation can't be withdrawn, or sent again under another name.
12. After the first publication, the scale that prices changes is never replaced without 168 hours' warning that every officer can see. A new one waits exactly that long from when it's saved, whether it pays more or less.
13. Every change to the scale, the minimum rest or the time zone is on a list that everyone can read, and nothing there is ever altered or removed.
14. Until it's over, granted time off is only ended by its officer, or by a publication that returns all of it and is priced against the hours left to work. Only once all of it has passed can a supervisor strike it out, which returns it and puts the whole duty back on the roster.
15. Asking, granting and giving back never earn anything.
16. No new time off is ever longer than its published duty.
17. A supervisor only ever grants the hours that they were shown. A grant or a decline is refused if new hours have been published for the duty since, even if the request's own hours are the same, or the duty has been changed back.
18. A waiting request never alters a price, and never stops a publication.
19. Hours that begin on the day after their duty's day are never shown without saying so. From 00:00 on, time off and the hours left to work have that weekday before them, as in "Sun 01:00–06:00".

## Other rules

### Duties and their price
- An officer has at most one duty that starts on each day. It lasts less than 24 hours by the clock, and may run past midnight. Moving it to another day is two changes.
- A day with no published duty is a day off, so a duty's first publication is priced like any other change.
- A change disturbs the longer of the old and new duties, less the time that they share, so a cancelled duty earns as much as an added one. A new post alone is told, but disturbs nothing, and how a post is spaced isn't a change.
- Notice runs to the old start or the new one, whichever is earlier. Exactly 24 hours isn't "under 24 hours". A price is rounded up to a whole minute.
- Times are those of the unit's time zone, which can't be changed while there's a duty, in the draft or published. When the clocks change, rest, notice and time off are the time that really passes. A time that the clocks skip is refused, and one that they repeat means the first unless it says "(the second)".

### The scale and the minimum rest
- A unit begins with 11 hours of minimum rest. Its first scale pays 100% of the time that's disturbed for under 24 hours' notice, 50% for under 3 days, 25% for under 7 days and 10% for under 14 days.
- A new minimum rest or time zone applies at once, and so does a new scale until the first publication.
- Only one scale waits. Saving a different one replaces it and starts the wait again, and saving the one in force withdraws it. The admin's form begins with the waiting scale, and saving that unchanged keeps its time.
- A new scale has at most 20 bands.
- The list of changes to the rules has an entry for each thing that a save changes, and for each withdrawal. A scale's entry is from the one that was waiting, if any was. A scale's coming into force adds none.

### The draft and the roster
- The planners share one draft, which may break the minimum rest. A supervisor can publish all of it, or just the changes up to a date.
- The draft is priced on the scale in force. Its warning gives the first time that its total will be higher than now, allowing for a waiting scale. That total includes changes that will be too late to publish by then.
- The day's editor warns of too little rest for whatever hours are entered, even the published ones, which cost nothing.
- Repeating a week copies it only to officers who have no duty in the new one. That and swapping copy the whole duty, never its time off.
- In the draft and in a revision, a search finds every row whose officer, day, or old or new post, as shown, contains what's typed, in any capitals. It looks for each word by itself, and in the date as 2027-03-03 too, so "Wed 3 Mar" also finds March's other Wednesdays.
- A day's count of who's on duty follows the draft. It leaves out someone with all of their duty off, unless the draft has new hours for it, and from today on it leaves out anyone who is disabled.
- In a window of 1024 × 768 or more, each day's date and count on the roster can be read whenever an officer's row is in view, and the buttons for its other pages can be reached.

### People and mail
- Nobody joins without an invitation, and inviting someone again before they accept sends a new link. Only an admin can do that for anyone but an officer, or change their role by it. A supervisor can withdraw the invitation of an officer or a planner.
- Only serving officers are given duties, and they can be given them before they accept. Someone who is promoted or disabled keeps their compensation, and their duties until those are cancelled. A duty that's drafted for them stops publication until it's undone.
- Every officer has the My duties link, and so has anyone else who has ever had a published duty.
- Officers don't see their colleagues' duties, since anyone who watched those change could work out the compensation.
- A publication emails the officers that it affects, and an answer to a request emails its officer, unless they're disabled. Each mail has a link and no details, so a grant's is the same as a decline's.

### Asking for time off
- Anyone can ask for time off from a published duty of their own that hasn't started: all of it, or its first or last so many minutes, from one up to its length. The request is refused if the duty has changed since it was shown.
- They can't ask for more than they have left, less their other waiting requests. While any is waiting, the form says how much more that leaves, or that it leaves none. A day can't have two lots of time off, whether waiting, granted or recorded.
- Until the duty starts, they can withdraw a request, or give back what was granted and have it returned. My time off lists each request and what became of it.
- When new hours are published for a duty, its waiting request moves to them, and is still the same request. It stays with its officer and its day in a swap.
- A request that was made for a whole duty, however that was entered, moves to all of the new one, and goes on waiting even if that's more than its officer has left. Any other keeps its minutes and its end of the duty, and is for all of the duty only while that's no longer than them.
- A waiting request lapses when its duty starts, by the hours that are published now, or when its cancellation is published. It stays lapsed if the duty is published again.
- The Time off screen lists the waiting requests, soonest duty first, each with the officer's time left and the roster's count for that day. A supervisor's link to it counts them all, even their own.
- A grant or a decline may have a reason of up to 300 characters. A grant checks the time left again, whatever else is waiting, counts as taken at once, and needs no publication.

### Granted and recorded time off
- The roster and My duties show granted time off and the hours left to work, under the duty's day. During the part that's off, My duties says "On time off now", and a duty that's all off isn't their next duty.
- Minimum rest, and whether a duty has started, go by the whole published duty.
- Publishing new hours for a duty, or cancelling it, ends its granted time off, and the draft flags that. The hours left to work count as the old duty, for notice too, or as a day off if there were none. The officer is told of both, even if it earns nothing. A new post alone leaves time off and requests as they are.
- Publish and Discard are refused if time off for one of their changes has been granted or has ended since the review, even if that change is only a post, or the time off was granted and then given back.
- Until the duty starts, a supervisor can recall someone else to all of it, at the price that they were shown, even someone who has been promoted or disabled. That's a publication of its own, which leaves the draft alone.
- A supervisor records time off only for a published duty that has started, and for under 24 hours. Recorded time off never alters the roster or a price, and no change to a duty returns it. It can be struck out at any time, and stays visible.
