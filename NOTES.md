# Notes

## Rules that must always hold
Who may see and do what:
- A tenant sees and reports for only the apartment that they live in, and sees nothing about the building until they've been given one. Nothing that they're sent, or that's on their notice, changes with another apartment's entries until staff book, treat or try to enter theirs. They're never told that they were missed.
- A tenant sees all of their apartment's entries. They get an entry's name and note, and a failed try's reason, exactly when they wrote it, or when it happened and was entered at or after the moment that a manager gave them the apartment. That moment counts even if they accept their invitation later. Their page goes by this for them alone. A printed notice has a try's reason and note only if this allows it for everyone that People shows in the apartment, even one who is disabled, only invited or staff. The number of tries and the latest one's day are given either way.
- People join by invitation only. An invitation works only if the last manager to send it has been an enabled manager ever since. Otherwise it has ended, whatever role it gave, and only a new invitation lets that person in: neither restoring the sender nor asking for a new password does. README.md gives the one exception, for those from before senders were saved.
- Only a manager enters apartments, says who lives where, invites people and gives roles.
- Staff, which means maintenance staff and managers, see every apartment, and may enter a report for any. Only they book visits, print notices, and record or remove treatments and failed tries.
- Nobody reports, or records a treatment or a failed try, in someone else's name.
- Nobody can rewrite a report, and only its author can take it back. A manager can never erase a tenant's complaint, even one that looks like junk.

What the app says:
- An apartment is affected exactly when it has a sighting from the last thirty days that came after its latest treatment. An entry counts by when it happened, so a sighting that's dated at or before a treatment doesn't make its apartment affected, even if it's entered afterward.
- Silence is never shown as pest-free, and nor is a treatment. "None found" takes a check from the last thirty days, with no sighting or treatment since.
- Apartments adjoin when they share a wall, a floor or a ceiling. A corner doesn't count.
- Every affected apartment is in a visit, together with all of its neighbors, and no other apartment is in one.
- No apartment is in two visits: groups whose rings overlap become one. Other groups stay apart.
- A visit's card never reads as booked, with no warning, while one of its affected apartments isn't. It names each apartment that the booking is without, apart from a neighbor that was treated on the booked day and isn't affected.
- A treatment answers a sighting if, without it, its apartment would have been affected at that moment.
- An apartment is missed exactly when a neighbor's treatment answered a sighting, and it has neither a treatment on that day or later, nor a check that found none 14 or more days after that day.
- A treatment that answers a sighting opens a follow-up, which is due 14 days after the day of the apartment's latest treatment. Only a check that finds none, on or after the day that was then due, closes it. It's neither listed nor asked for while the apartment is affected.
- A miss or a follow-up never ends through time or silence alone. Booking doesn't end a miss.
- A failed try never counts as a treatment or a check, and changes no condition, visit, booking, miss or follow-up.
- For a day that hasn't passed, there's exactly one notice for each apartment that's still booked for it, and none for any other. Printing changes nothing that's saved.

What's saved:
- No two apartments have the same place.
- Nothing is reported, treated or tried in the future, and nothing is booked for a day that has passed.
- An apartment that's in a visit is booked only with all of that visit. One that isn't can be booked, alone, only while it's missed.
- A treatment is never dated by a time that staff didn't choose if one of its apartments has an overdue booking, or a sighting that still counts and is dated on the building's today, even one that arrived just before they pressed Record. The form then names the earliest overdue day, and each such apartment with its latest sighting's time, and records nothing until they answer "When?". They may choose "Just now", and an answer that they've given stands. In any other case, and for a failed try, the form starts at "Just now".
- Reloading the treatment form never changes which apartments get the treatment, even if the visit has changed, or the answer to "When?". The time and the note may need typing again. Pressing Record on a visit or a booked day starts afresh.
- Nobody adds over 50 reports to an apartment in 24 hours. Those that they've taken back don't count.
- An apartment that has tenants, a history or a booking can't be removed.

## Other rules that a user would notice
The building:
- Floors run from 0 to 99 and positions from 1 to 50. An empty position, such as a stairwell, separates the apartments on each side of it. Adding whole floors also fills any gaps on them.
- Two apartments can't have the same name, whatever its capitals. The drawing cuts a name short where it doesn't fit.
- Days go by the building's time zone, and times are shown and typed in the device's. Changing the zone applies to past treatments too, and if it puts two of an apartment's on one day, both stay.
- Building asks managers to choose a time zone until one has, even if there are no apartments yet. They may choose UTC. Until then, days go by UTC, and the name can be saved alone. A chosen zone can be changed, but not cleared. A building that an earlier version saved has chosen, unless it's on UTC.

People:
- The sign-in page tells a newcomer to ask the building manager for an invitation. Inviting someone again, before they've accepted, replaces their role and their apartment. People says "Invited" whether or not the mail arrived. Once an invitation has ended, it keeps the name and the apartment, and says "Needs inviting again", unless that person is disabled.
- A disabled person isn't listed as a tenant on the door list, the table or the apartment's page. People still shows their apartment, and their name stays on their entries. Once enabled, they're listed again, and see what they saw before.

Reports, treatments and failed tries:
- Thirty days is 720 hours. An untreated sighting then stops counting, with no warning to staff. "I checked and found none" doesn't cancel it sooner, and both reports are shown.
- A sighting, a check or a failed try at the very moment of a treatment didn't come after it. So the treatment answers that sighting, and doesn't postpone a follow-up that the check closes. Of two sightings or two tries at one moment, the one entered last is the latest.
- Staff can remove a mistaken treatment or failed try at any time.
- A treatment's note is shown to the tenants of every apartment that it covers.
- Staff can record a failed try for any apartment, and several on one day. "Go back" and the table of apartments count those that happened after its latest treatment, and give the latest one's reason.

Visits and bookings:
- A visit's number is its place in the queue, and changes as others come and go. A door list stays with the visit that it was opened for, but the table's Visit filter goes by the number.
- "Apartments to treat" counts missed apartments, as well as those in visits.
- A visit can't be booked for today if one of its affected apartments has already been treated today.
- Tenants aren't mailed about a booking. Its card gives the day without the year.
- An apartment's booking is over once it has a treatment on that day or a later one, whichever was entered first, or when staff cancel it. Cancel takes all that's still booked for a day, even if that's several visits. Removing the treatment brings the booking back, even if the rest of its day has been canceled since. A booking stays when its visit goes, or when a check ends its miss.

Notices:
- Notices go floor by floor from the bottom, one to a sheet. Each has the building's name, the apartment's, the day, why we're coming and the advice on preparing. An apartment that joins a visit after it's booked gets none, and only the visit's card says so.
- A notice, and the booking on a tenant's page, give the rooms and the day of the apartment's latest sighting that still counts. With no such sighting they say "We're coming to keep cockroaches from spreading between apartments", so a visit that's booked far ahead can change to that.
- Both also count the failed tries since the latest treatment, and give the latest one's day, and its reason and note where those may be read. They name no person, but the note is shown as typed, without its line breaks, so its form asks staff to name nobody. A day in these lines has its year if that isn't the booked day's.

Going back:
- Misses and follow-ups are worked out from all that's saved, however old, with the layout and the time zone as they are now. So a late entry, a removal or a report taken back changes them, and an apartment that's entered later can be missed.
- A missed apartment is listed once, with each neighbor's treatment that it's still missed after. The one with the earliest such treatment is first. "Seen since" means any sighting after the moment of that treatment, even one over thirty days old.
- Follow-ups are listed by due day, upcoming ones too. In both lists, ties go floor by floor from the bottom, and any after the first 50 are behind "Show all".
- From a follow-up's due day on, its tenants are asked to check, and the top of the building's screen links to all that are due, with their number.
- A late enough check closes a follow-up or ends a miss even while the apartment is affected. The sighting still counts, but if that then gets too old, nothing returns.

Spread:
- An apartment was treated "alone" if it has neighbors and none of them was treated on the same day. So a visit that left out only some of the neighbors is under "Go back", and not in Spread.
- A sighting next door is put down to a lone treatment for thirty days, or until that apartment is treated again. "Days later" counts whole periods of 24 hours.
- The drawing has an arrow for each wall, floor or ceiling that such a sighting crossed in the last thirty days, and two if they crossed both ways. Hovering over an arrow or pressing it shows its own explanation.
