# Notes

## Rules that must always hold
Who may do what. Each role may also do all that those above it may.

| Role | May |
|-|-|
| Officer | See their own published duties, changes and compensation, the rules, any waiting scale and the list of changes to the rules. Say that they've seen a change. Ask for time off, withdraw the request, and give back what was granted. |
| Planner | See and edit the draft. See everyone's duties, compensation and requests, and what has been published. |
| Supervisor | Publish, and recall someone from time off. Grant, decline, record and strike out time off. Invite officers, and disable officers and planners. |
| Admin | Set the scale, the minimum rest and the time zone. Withdraw a waiting scale. Give out roles. |

1. No published roster gives an officer less than the minimum rest between two duties.
2. Notice is measured from publication. Editing the draft earns nothing, and changes nothing that an officer sees.
3. Every published change is told to its officer, and priced against what they were last told to work.
4. On any one scale, shorter notice never pays less for the same change.
5. Compensation that's been earned is never changed or erased, even if the duty is changed back.
6. Officers never see the draft, or a colleague's compensation or requests.
7. Only a supervisor publishes, and only the changes and the price that they were shown.
8. Nobody publishes a change to their own duties, or records, grants or declines their own time off.
9. A duty that has started is never changed, and none is added in the past.
10. Nobody takes more time off than they've earned.
11. An officer's duties and compensation stay under the same name.
12. After the first publication, the scale that prices changes is never replaced without 168 hours' warning that every officer can see.
13. Every change to the scale, the minimum rest or the time zone is on a list that everyone can read, and nothing there is ever altered or removed.
14. Until it's over, granted time off is only ended by its officer, or by a publication that returns all of it and is priced against the hours left to work.
15. Asking, granting and giving back never earn anything.
16. No new time off is ever longer than its published duty.
17. A supervisor only ever grants the hours that they were shown.
18. A waiting request never alters a price, and never stops a publication.
19. Hours that begin on the day after their duty's day are never shown without saying so.

## Other rules
- A day with no published duty is a day off, so a duty's first publication is priced like any other change.
- A cancelled duty earns as much as an added one.
- A unit begins with 11 hours of minimum rest. Its first scale pays 100% of the time that's disturbed for under 24 hours' notice, 50% for under 3 days, 25% for under 7 days and 10% for under 14 days.
- Officers don't see their colleagues' duties, since anyone who watched those change could work out the compensation.
- An officer has at most one duty that starts on each day. It lasts less than 24 hours by the clock, and may run past midnight. Moving it to another day is two changes.
- The time that a change disturbs is the longer of the old and new duties, less the time that they share. A change of post alone is told, but disturbs nothing.
- Spaces around a post, or extra ones between its words, aren't a change.
- Notice runs to the old start or the new one, whichever is earlier. Exactly 24 hours isn't "under 24 hours". A price is rounded up to a whole minute.
- Times are those of the unit's time zone, and rest and notice are the time that really passes when the clocks change. A time that the clocks skip is refused, and one that they repeat means the first.
- The time zone can't be changed while there's a duty, in the draft or published.
- The minimum rest can't be raised while a published duty that hasn't started would break it.
- Until the first publication, a new scale applies at once. After that it waits exactly 168 hours from when it's saved, whether it pays more or less, and prices publications from that moment. The minimum rest and the time zone always apply at once.
- Only one scale waits. Saving a different one replaces it and starts the wait again, and an admin can withdraw it, which saving the one in force does too. The admin's form begins with the waiting scale, and saving that unchanged keeps its time.
- A new scale has at most 20 bands. A longer one that's already saved works until it's replaced.
- The list of changes to the rules has an entry for each thing that a save changes, and for each withdrawal. A scale's entry is from the one that was waiting, if any was. A save that's refused or changes nothing adds none, and nor does a scale's coming into force.
- The draft is priced on the scale in force. Its warning gives the first time that its total will be higher than now, allowing for a waiting scale. That total includes changes that will be too late to publish by then.
- The planners share one draft. It may break the minimum rest, which is flagged. A supervisor can publish all of it, or just the changes up to a date.
- The day's editor warns of too little rest for whatever hours are entered, even the published ones, which cost nothing.
- In the draft and in a revision, a search finds every row whose officer, day, or old or new post, as shown, contains what's typed, in any capitals. It looks for each word by itself, and in the date as 2027-03-03 too, so "Wed 3 Mar" also finds March's other Wednesdays. It doesn't narrow what's published or discarded.
- A drafted change whose duty has started in the meantime has to be undone before the rest can be published.
- Nobody joins without an invitation. Only officers are given duties, and they can be given them before they accept. Someone who is promoted or disabled keeps their duties until those are cancelled, and keeps their compensation. Every officer has the My duties link, and so has anyone else who has ever had a published duty.
- From today on, a day's count of who's on duty leaves out anyone who is disabled. Earlier days count them, and a promoted officer always counts. Cancelling a leaver's duty earns like any cancellation, and a duty that's drafted for one stops publication until it's undone.
- Each publication emails the officers that it affects, unless they're disabled, with a link and no details. Notice runs from publication, whenever they read it.
- Inviting someone again before they accept sends a new link. Only an admin can do that for anyone but an officer, or change their role by it. A supervisor can withdraw the invitation of an officer or a planner.
- Once an officer has a drafted duty or has ever had a published one, their invitation can't be withdrawn, or sent again under another name. Disable them instead.
- In a window of 1024 × 768 or more, each day's date and count on the roster can be read whenever an officer's row is in view, and the buttons for its other pages can be reached.
- Repeating a week copies it only to officers who have no duty in the new one.

### Time off
- Anyone can ask for time off from a published duty of their own that hasn't started: all of it, or its first or last so many minutes, from one up to its length. It costs the time that really passes. The request is refused if the duty has changed since it was shown.
- They can't ask for more than they have left, less their other waiting requests. While any is waiting, the form says how much more that leaves, or that it leaves none. A day can't have two lots of time off, whether waiting, granted or recorded.
- Until the duty starts, they can withdraw a request, or give back what was granted and have it returned.
- When new hours are published for a duty, its waiting request follows them, and is still the same request. It's for the first or last so many minutes of the new hours, or for all of them if it was for the whole duty when it was made, however that was entered. It stays with its officer and its day in a swap.
- A request for part of a duty is for all of it while the duty is no longer than that part. It's that part again if the duty grows, and never more than the minutes that were asked for.
- A request for a whole duty goes on waiting even if it grows beyond what its officer has left, but can't be granted until they have enough.
- A waiting request lapses when its duty starts, by the hours that are published now, or when its cancellation is published. It stays lapsed if the duty is published again.
- My time off lists each request and what became of it.
- The Time off screen lists the waiting requests, soonest duty first, each with the officer's time left and the roster's count for that day. A supervisor's link to it counts them all, even their own.
- A supervisor grants or declines a request, with an optional reason of up to 300 characters. The officer is emailed a link, unless they're disabled, and the mail is the same either way.
- A grant or a decline is refused if new hours have been published for the duty since the supervisor was shown the request, even if the request's own hours are the same, or the duty has been changed back.
- A grant checks the time left again, whatever else is waiting, and counts as taken at once. It needs no publication.
- The roster and My duties show granted time off and the hours left to work, under the duty's day. Where the clocks repeat a time and the second is meant, it says so.
- Time off, or hours left to work, that begin at 00:00 or later on the day after their duty's have that weekday before them wherever they're shown, as in "Sun 01:00–06:00".
- Someone with all of a duty off isn't counted as on duty, and it isn't their next duty. The roster's count follows the draft, so they're counted again while it has new hours for them that day.
- Minimum rest, and whether a duty has started, go by the whole published duty. During the part that they have off, My duties says "On time off now". Swapping and repeating a week copy the whole duty, never its time off.
- Publishing new hours for a duty, or cancelling it, ends its granted time off and returns all of it. The change is priced, notice included, as if the old duty were just the hours left to work, or a day off if there were none. The officer is told of both, even if it earns nothing. A new post alone leaves time off and requests as they are.
- The draft flags each change that would end time off. Publish and Discard are refused if time off for one of their changes has been granted or has ended since the review, even if that change is only a post, or the time off was granted and then given back.
- Until the duty starts, a supervisor can recall someone else to all of it, at the price that they were shown, even someone who has been promoted or disabled. That's a publication of its own, which leaves the draft alone, returns the time off and is priced in the same way.
- Granted time off can be struck out only once all of it has passed. That returns it, and the roster shows the whole duty again.
- A supervisor records time off only for a published duty that has started, for no more than its length and under 24 hours. It doesn't alter the roster. A mistake can be struck out at once, and stays visible.
- Time off that was recorded before there were requests stays as it is, whatever its day and length, and can be struck out at any time. A change to that day's duty is priced like any other, and doesn't return it.
