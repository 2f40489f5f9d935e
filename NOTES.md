# Notes

## Open questions
None.

## Rules that must always hold
Who may do what. Each role may also do all that those above it may.

| Role | May |
|-|-|
| Officer | See their own published duties, changes and compensation, the rules, any waiting scale and the list of changes to the rules. Say that they've seen a change. |
| Planner | See and edit the draft. See everyone's duties and compensation, and what has been published. |
| Supervisor | Publish. Record time off that's been taken. Invite officers, and disable officers and planners. |
| Admin | Set the scale, the minimum rest and the time zone. Withdraw a waiting scale. Give out roles. |

1. No published roster gives an officer less than the minimum rest between two duties.
2. Notice is measured from publication. Editing the draft earns nothing, and changes nothing that an officer sees.
3. Every published change is told to its officer, and priced against what they were last told.
4. On any one scale, shorter notice never pays less for the same change.
5. Compensation that's been earned is never changed or erased, even if the duty is changed back.
6. Officers never see the draft, or a colleague's compensation.
7. Only a supervisor publishes, and only the changes and the price that they were shown.
8. Nobody publishes a change to their own duties, or records their own time off.
9. A duty that has started is never changed, and none is added in the past.
10. Nobody takes more time off than they've earned.
11. An officer's duties and compensation stay under the same name.
12. After the first publication, the scale that prices changes is never replaced without 168 hours' warning that every officer can see.
13. Every change to the scale, the minimum rest or the time zone is on a list that everyone can read, and nothing there is ever altered or removed.

## Other rules
- A day with no published duty is a day off, so a duty's first publication is priced like any other change.
- A cancelled duty earns as much as an added one.
- A unit begins with 11 hours of minimum rest. Its first scale pays 100% of the time that's disturbed for under 24 hours' notice, 50% for under 3 days, 25% for under 7 days and 10% for under 14 days.
- Officers don't see their colleagues' duties, since anyone who watched those change could work out the compensation.
- An officer has at most one duty that starts on each day. It lasts less than 24 hours by the clock, and may run past midnight. Moving it to another day is two changes.
- The time that a change disturbs is the longer of the old and new duties, less the time that they share. A change of post alone is told, but disturbs nothing.
- Spaces around a post, or extra ones between its words, aren't a change.
- Notice runs to the old start or the new one, whichever is earlier. Exactly 24 hours isn't "under 24 hours". A price is rounded up to a whole minute.
- Times are those of the unit's time zone, and rest and notice are the time that really passes when the clocks change. A time that the clocks skip is refused, and one that they repeat means the first.
- The time zone can't be changed while there's a duty, in the draft or published.
- The minimum rest can't be raised while a published duty that hasn't started would break it.
- Until the first publication, a new scale applies at once. After that it waits exactly 168 hours from when it's saved, whether it pays more or less, and prices publications from that moment. The minimum rest and the time zone always apply at once.
- Only one scale waits. Saving a different one replaces it and starts the wait again, and an admin can withdraw it, which saving the one in force does too. The admin's form begins with the waiting scale, and saving that unchanged keeps its time.
- A new scale has at most 20 bands. A longer one that's already saved works until it's replaced.
- The list of changes to the rules has an entry for each thing that a save changes, and for each withdrawal. A scale's entry is from the one that was waiting, if any was. A save that's refused or changes nothing adds none, and nor does a scale's coming into force.
- The draft is priced on the scale in force. Its warning gives the first time that its total will be higher than now, allowing for a waiting scale. That total includes changes that will be too late to publish by then.
- The planners share one draft. It may break the minimum rest, which is flagged. A supervisor can publish all of it, or just the changes up to a date.
- A drafted change whose duty has started in the meantime has to be undone before the rest can be published.
- Nobody joins without an invitation. Only officers are given duties, and they can be given them before they accept. Someone who is promoted or disabled keeps their duties until those are cancelled, and keeps their compensation. Every officer has the My duties link, and so has anyone else who has ever had a published duty.
- From today on, a day's count of who's on duty leaves out anyone who is disabled. Earlier days count them, and a promoted officer always counts. Cancelling a leaver's duty earns like any cancellation, and a duty that's drafted for one stops publication until it's undone.
- Time off is recorded once for each officer and day, past or future, and is under 24 hours. It doesn't alter the roster, so a duty that's cancelled to make room for it is priced like any other. A mistake is struck out, and stays visible.
- Each publication emails the officers that it affects, unless they're disabled, with a link and no details. Notice runs from publication, whenever they read it.
- Inviting someone again before they accept sends a new link. Only an admin can do that for anyone but an officer, or change their role by it. A supervisor can withdraw the invitation of an officer or a planner.
- Once an officer has a drafted duty or has ever had a published one, their invitation can't be withdrawn, or sent again under another name. Disable them instead.
- Repeating a week copies it only to officers who have no duty in the new one.
