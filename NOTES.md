# Notes

## Open questions
None.

## Rules that must always hold
Who may see and do what:
- A tenant sees only their own apartment's reports and treatments. Nothing that they're sent changes with what another apartment has reported, until staff book or treat theirs.
- A tenant is never sent someone else's name or note from an entry about the time before they were given the apartment. They get both exactly when they wrote the entry, or when it happened and was entered at or after that moment. They still see the entry itself.
- People join by invitation only. Nobody can create their own account, though those who once did keep theirs.
- A tenant reports only for the apartment that they live in. Until they've been given one, they see nothing about the building.
- Maintenance staff see every apartment. Only they and managers record treatments and book visits. They may also enter a report, as after a phone call or for an empty apartment.
- Only a manager enters apartments, says who lives where, invites people and gives roles.
- Nobody reports or records a treatment in someone else's name.
- Nobody can rewrite a report, and only its author can take it back. A manager can never erase a tenant's complaint, even one that looks like junk.

What the app says:
- An apartment is affected exactly when it has a sighting from the last thirty days that came after its latest treatment.
- Silence is never shown as pest-free, and nor is a treatment. "None found" takes a check from the last thirty days, with no sighting or treatment since.
- Apartments adjoin when they share a wall, a floor or a ceiling. A corner doesn't count.
- Every affected apartment is in a visit, together with all of its neighbors.
- No apartment is in two visits: groups whose rings overlap become one. Other groups stay apart.
- No apartment is in a visit unless it's affected or adjoins one that is.

What's saved:
- No two apartments have the same place.
- Nothing is reported or treated in the future, and no visit is booked for a day that has passed.
- A treatment of an overdue apartment is never dated by a default that staff didn't choose.
- Reloading the treatment form never changes which apartments get the treatment, even if the visit has changed.
- Nobody adds over 50 reports to an apartment in 24 hours. Those that they've taken back don't count.
- An apartment that has tenants, a history or a booking can't be removed.

## Other rules that a user would notice
- Floors run from 0 to 99 and positions from 1 to 50. An empty position, such as a stairwell, separates the apartments on each side of it.
- Adding whole floors also fills any gaps on them.
- Two apartments can't have the same name, whatever its capitals.
- Inviting someone again, before they've accepted, replaces their role and their apartment.
- The sign-in page tells a newcomer to ask the building manager.
- A disabled person isn't listed as a tenant on the door list, the table or the apartment's page. People still shows their apartment, and their name stays on their entries. Once enabled, they're listed again, and see what they saw before.
- "I checked and found none" doesn't cancel an earlier sighting. Both reports are shown.
- An apartment was treated "alone" if it has neighbors and none of them was treated on the same day. A visit that left out only some of the neighbors isn't listed in the spread.
- A sighting next door is put down to a lone treatment for thirty days, or until that apartment is treated again.
- A visit goes once its affected apartments are treated. A neighbor that was left out stays on the staff's list only if it was booked.
- Thirty days is 720 hours. A sighting at the very moment of a treatment didn't come after it.
- "The same day" goes by the building's time zone, which a manager sets. Changing it applies to past treatments too. Times are shown and typed in the device's.
- A report or a treatment can be dated up to a year back, and counts from when it happened, not from when it was entered.
- A report can be taken back for 24 hours. Staff can remove a mistaken treatment at any time.
- A second treatment of an apartment on one day is refused, so two people can't both record the same visit. If a change of zone puts two on one day, both stay.
- While any chosen apartment has an overdue booking, the treatment form names the earliest such day, and records nothing until staff answer "When?". They may choose "Just now". Otherwise it starts at "Just now".
- A treatment's note is shown to the tenants of every apartment that it covers.
- A visit's number is its place in the queue, and changes as others come and go. A door list stays with the visit that it was opened for, but the table's Visit filter goes by the number.
- After a reload, the treatment form has the same answer to "When?", though the time and the note may need typing again. Pressing Record on a visit or a booked day starts afresh.
- Tenants see the day that's booked for their own apartment, since they have to prepare, but not why, or who else is in the visit.
- A visit can be booked up to a year ahead. Tenants aren't mailed about it.
- An apartment's booking is over once it has a treatment on that day or a later one, whichever was entered first, or when staff cancel it. Removing that treatment brings the booking back.
- A visit can't be booked for today if one of its affected apartments has already been treated today.
