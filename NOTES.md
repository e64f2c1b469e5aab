# Notes

## Open questions
- A treatment is never to end a sighting from today by a time that staff didn't choose. But a sighting can be entered after the treatment: staff leave "Just now" at 18:00, and at 19:00 a tenant reports what they saw at 15:00. Should that one count? For now it doesn't, since an apartment is only affected by a sighting that came after its latest treatment. Nor does one that's saved just after the treatment, in the same millisecond.

## Rules that must always hold
Who may see and do what:
- A tenant sees only their own apartment's reports, treatments and failed tries. Nothing that they're sent changes with another apartment's entries, until staff book, treat or try to enter theirs. They're never told that they were missed.
- A tenant is never sent someone else's name or note from an entry about the time before they were given the apartment. They get both exactly when they wrote the entry, or when it happened and was entered at or after that moment. A failed try's reason goes with its note. They still see the entry itself.
- Both of those rules hold on paper too. A notice tells of no other apartment, and has a try's reason and note only if everyone who lives there may read them.
- Only staff print notices, and printing changes nothing that's saved.
- People join by invitation only. Nobody can create their own account, though those who once did keep theirs.
- An invitation works only if its sender has been an enabled manager ever since. Its sender is the last manager to send it. README.md gives the one exception, for those from before senders were saved.
- A tenant reports only for the apartment that they live in. Until they've been given one, they see nothing about the building.
- Maintenance staff see every apartment. Only they and managers record treatments and book visits. They may also enter a report, as after a phone call or for an empty apartment.
- Only staff record or remove a failed try. It never counts as a treatment or a check, and changes no condition, visit, booking, miss or follow-up.
- Only a manager enters apartments, says who lives where, invites people and gives roles.
- Nobody reports, or records a treatment or a failed try, in someone else's name.
- Nobody can rewrite a report, and only its author can take it back. A manager can never erase a tenant's complaint, even one that looks like junk.

What the app says:
- An apartment is affected exactly when it has a sighting from the last thirty days that came after its latest treatment.
- Silence is never shown as pest-free, and nor is a treatment. "None found" takes a check from the last thirty days, with no sighting or treatment since.
- Apartments adjoin when they share a wall, a floor or a ceiling. A corner doesn't count.
- Every affected apartment is in a visit, together with all of its neighbors.
- No apartment is in two visits: groups whose rings overlap become one. Other groups stay apart.
- No apartment is in a visit unless it's affected or adjoins one that is.
- A visit's card never reads as booked, with no warning, while one of its affected apartments isn't.
- A treatment answers a sighting if, without it, its apartment would have been affected at that moment.
- An apartment is missed exactly when a neighbor's treatment answered a sighting, and it has neither a treatment on that day or later, nor a check that found none 14 or more days after that day.
- A treatment that answers a sighting opens a follow-up, which is due 14 days after the day of the apartment's latest treatment. Only a check that finds none, on or after the day that was then due, closes it. It's neither listed nor asked for while the apartment is affected.
- A miss or a follow-up never ends through time or silence alone. Booking doesn't end a miss.
- For a day that hasn't passed, there's exactly one notice for each apartment that's still booked for it, and none for any other.

What's saved:
- No two apartments have the same place.
- Nothing is reported, treated or tried in the future, and nothing is booked for a day that has passed.
- An apartment that's in a visit is booked only with all of that visit. One that isn't can be booked, alone, only while it's missed.
- A treatment of an overdue apartment is never dated by a default that staff didn't choose.
- Recording a treatment never ends a sighting from today by a time that staff didn't choose, even one that arrived just before they pressed Record.
- Reloading the treatment form never changes which apartments get the treatment, even if the visit has changed.
- Nobody adds over 50 reports to an apartment in 24 hours. Those that they've taken back don't count.
- An apartment that has tenants, a history or a booking can't be removed.

## Other rules that a user would notice
- Floors run from 0 to 99 and positions from 1 to 50. An empty position, such as a stairwell, separates the apartments on each side of it.
- Adding whole floors also fills any gaps on them.
- Two apartments can't have the same name, whatever its capitals. The drawing cuts a name short where it doesn't fit.
- Inviting someone again, before they've accepted, replaces their role and their apartment.
- When a manager is disabled or loses that role, their unaccepted invitations end, whatever the role. People keeps those names and apartments, and says "Needs inviting again", unless they're disabled. Asking for a new password sends them nothing. Only a new invitation lets them in, even if the sender is restored.
- Someone's time in an apartment starts when a manager gives it to them, even if they accept their invitation later.
- People says "Invited" even if the mail couldn't be delivered.
- The sign-in page tells a newcomer to ask the building manager.
- A disabled person isn't listed as a tenant on the door list, the table or the apartment's page. People still shows their apartment, and their name stays on their entries. Once enabled, they're listed again, and see what they saw before.
- "I checked and found none" doesn't cancel an earlier sighting. Both reports are shown.
- A sighting that nobody treats just stops counting after thirty days, and staff aren't told.
- An apartment was treated "alone" if it has neighbors and none of them was treated on the same day. A visit that left out only some of the neighbors isn't listed in the spread.
- A sighting next door is put down to a lone treatment for thirty days, or until that apartment is treated again. Spread's "days later" counts whole periods of 24 hours.
- If cockroaches crossed a wall, a floor or a ceiling both ways, the drawing has both arrows. Hovering over an arrow or pressing it shows its own explanation.
- A visit goes once its affected apartments are treated. A neighbor that was left out is then under "Go back".
- Misses and follow-ups are worked out from all that's saved, however old, with the layout and the time zone as they are now. So a late entry, a removal or a report taken back changes them, and an apartment that's entered later can be missed.
- A missed apartment is listed once, with each neighbor's treatment that it's still missed after. The one with the earliest such treatment is first. "Seen since" means any sighting after the moment of that treatment, even one over thirty days old.
- Follow-ups are listed by due day, upcoming ones too. In both lists, ties go floor by floor from the bottom, and any after the first 50 are behind "Show all". Tenants are asked to check from the due day on.
- A late enough check closes a follow-up or ends a miss even while the apartment is affected. The sighting still counts, but if that then gets too old, nothing returns.
- "Apartments to treat" counts missed apartments, as well as those in visits.
- While any follow-ups are due today or overdue, the top of the building's screen links to them, with their number.
- A booking for a missed apartment stays if a check ends the miss.
- Staff can record a failed try for any apartment, and several on one day. "Go back" and the table of apartments count those that happened after its latest treatment, and give the reason of the one that happened last. Of two at one moment, that's the one entered last.
- Thirty days is 720 hours. A sighting, a check or a failed try at the very moment of a treatment didn't come after it. So the treatment answers that sighting, and doesn't postpone a follow-up that the check closes.
- "The same day" goes by the building's time zone, which a manager sets. Changing it applies to past treatments too. Times are shown and typed in the device's.
- Building asks managers to choose a time zone until one has, even if there are no apartments yet. They may choose UTC. Until then, days go by UTC, and the name can be saved alone. A chosen zone can be changed, but not cleared. A building that an earlier version saved has chosen, unless it's on UTC.
- A report, a treatment or a failed try can be dated up to a year back, and counts from when it happened, not from when it was entered.
- A report can be taken back for 24 hours. Staff can remove a mistaken treatment or failed try at any time.
- A second treatment of an apartment on one day is refused, so two people can't both record the same visit. If a change of zone puts two on one day, both stay.
- While any chosen apartment has an overdue booking, the treatment form names the earliest such day. It also names each chosen apartment with a sighting that still counts and is dated today, by the building's day, and gives the latest one's time. In either case it records nothing until staff answer "When?". They may choose "Just now", and an answer that they've given stands. Otherwise it starts at "Just now". The form for a failed try always does.
- A treatment's note is shown to the tenants of every apartment that it covers.
- A visit's number is its place in the queue, and changes as others come and go. A door list stays with the visit that it was opened for, but the table's Visit filter goes by the number.
- After a reload, the treatment form has the same answer to "When?", though the time and the note may need typing again. Pressing Record on a visit or a booked day starts afresh.
- Tenants see the day that's booked for their own apartment, since they have to prepare, but not who else is in the visit.
- Notices go floor by floor from the bottom, one to a sheet. Each has the building's name, the apartment's, the day, why we're coming and the advice on preparing. It names no person, though a try's note is printed as typed, so its form asks staff to name nobody.
- An apartment with no sighting of its own that still counts gets one general reason: "We're coming to keep cockroaches from spreading between apartments." So a visit that's booked far ahead can change to that.
- The notices' page doesn't say that a visit has grown since it was booked. Only its card does.
- A notice gives the rooms and the day of the apartment's latest sighting that still counts. Of two at one moment, that's the one entered last. It also counts the failed tries since the latest treatment, and gives the latest one's day, reason and note, without the note's line breaks.
- The booking on a tenant's page has the same lines. Whether it has a try's reason and note goes by when that tenant moved in, and not by their roommates. On paper, everyone that People shows in the apartment counts, even if they're disabled, only invited or staff. The number of tries and the latest one's day are given either way.
- The days in those lines are the building's, and have their year if it isn't the booked day's.
- A visit can be booked up to a year ahead. Tenants aren't mailed about it, and its card gives the day without the year.
- Cancel takes all that's still booked for a day, even if that's several visits.
- An apartment's booking is over once it has a treatment on that day or a later one, whichever was entered first, or when staff cancel it. Removing that treatment brings the booking back, even if the rest of its day has been canceled since.
- A booked visit's card names any apartments that the booking is without. It leaves out a neighbor that was treated on the booked day and isn't affected.
- A visit can't be booked for today if one of its affected apartments has already been treated today.
