# Notes

## Open questions
1. **Does "I checked and found none" cancel an earlier sighting?** Here it doesn't. The brief only lets a treatment or thirty days end a sighting, and cockroaches hide. Both reports are shown.
2. **When was an apartment treated "alone"?** Here, when it has neighbors and none of them was treated on the same calendar day. A visit that left out only some of the neighbors isn't listed. So if 101 and 102 are treated, and cockroaches then appear in 103, the spread doesn't show it.
3. **How long after a lone treatment does a sighting next door count?** Here for thirty days, or until the apartment is treated again.
4. **May a new tenant see what happened before they moved in?** Here they see the apartment's reports and treatments, but not the earlier names and notes. That goes by when an entry was typed in and when the manager gave them the apartment, so they do get a note that staff enter late.
5. **May a tenant be told that their apartment is booked?** Here they are, since they have to prepare. One who has reported nothing can guess from it that a neighbor has, though not which, unless they have only one.
6. **Should a neighbor that was left out stay on the staff's list?** Here a visit goes once its affected apartments are treated. A neighbor that couldn't be entered stays only if it was booked.
7. **Should recording an overdue booking ask for the time?** Here it starts at "Just now", like any other. If the work was really done on the booked day, that ends the sightings since.
8. **Is 50 reports a day the right limit, and may a manager remove junk?** Here nobody can remove another's report. Someone who sent 50 long ones every day for years could still overload the staff's screens, unless they were disabled.
9. **Should strangers be able to join?** Here they can, and see nothing. But each stays in the manager's list of people for good. share/joining.stet turns that off.
10. **Does disabling a tenant move them out?** Here it doesn't, so their name stays on the door list until a manager clears their apartment.

## Rules that must always hold
Who may see and do what:
- A tenant sees only their own apartment's reports and treatments. Nothing that they're sent changes with what another apartment has reported, until staff book or treat theirs.
- A tenant reports only for the apartment that they live in. Someone who has joined, but hasn't been given an apartment, sees nothing about the building.
- Maintenance staff see every apartment. Only they and managers record treatments and book visits. They may also enter a report, as after a phone call or for an empty apartment.
- Only a manager enters apartments, says who lives where, invites people and gives roles.
- Nobody reports or records a treatment in someone else's name.
- Nobody can rewrite a report, and only its author can take it back, not even a manager.

What the app says:
- An apartment is affected exactly when it has a sighting from the last thirty days that came after its latest treatment.
- Silence is never shown as pest-free, and nor is a treatment. "None found" takes a check from the last thirty days, with no sighting or treatment since.
- Apartments adjoin when they share a wall, a floor or a ceiling. A corner doesn't count.
- Every affected apartment is in a visit, together with all of its neighbors.
- No apartment is in two visits: groups whose rings overlap become one. Other groups stay apart.
- No apartment is in a visit unless it's affected or adjoins one that is.

What's saved:
- No two apartments have the same place.
- Nothing is reported or treated in the future, and no visit is booked for a day that has passed.
- Nobody adds over 50 reports to an apartment in 24 hours. Those that they've taken back don't count.
- An apartment that has tenants, a history or a booking can't be removed.

## Other rules that a user would notice
- Floors run from 0 to 99 and positions from 1 to 50. An empty position, such as a stairwell, separates the apartments on each side of it.
- Adding whole floors also fills any gaps on them.
- Two apartments can't have the same name, whatever its capitals.
- Inviting someone again, before they've accepted, replaces their role and their apartment.
- Thirty days is 720 hours. A sighting at the very moment of a treatment didn't come after it.
- "The same day" goes by the building's time zone, which a manager sets. Changing it applies to past treatments too. Times are shown and typed in the device's.
- A report or a treatment can be dated up to a year back, and counts from when it happened, not from when it was entered.
- A report can be taken back for 24 hours. Staff can remove a mistaken treatment at any time.
- A second treatment of an apartment on one day is refused, so two people can't both record the same visit. If a change of zone puts two on one day, both stay.
- A treatment's note is shown to the tenants of every apartment that it covers.
- A visit's number is its place in the queue, and changes as others come and go. A door list stays with the visit that it was opened for, but the table's Visit filter goes by the number.
- Reloading the form for a treatment puts back the apartments that it began with.
- Tenants see the day that's booked for their own apartment, but not why, or who else is in the visit.
- A visit can be booked up to a year ahead. Tenants aren't mailed about it.
- An apartment's booking is over once it has a treatment on that day or a later one, whichever was entered first, or when staff cancel it. Removing that treatment brings the booking back.
- A visit can't be booked for today if one of its affected apartments has already been treated today.
