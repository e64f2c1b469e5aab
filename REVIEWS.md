# Reviews
Three of the bugs below are still open: the false warning for a late treatment, the search for 202, and the top bar on a tablet. The owner has settled all of the questions, and NOTES.md has the rules as they now stand.

## 2027-01-09, at 6f41cb2
I ran the built server, by its calls and in Chromium. I tried strangers and tenants on the staff's calls, what a tenant's open page receives when a neighbor reports, two managers disabling each other, and canceling or booking while someone else changes the visit. I tried the treatment form through Back, reload and a second press, odd names, zones, dates and addresses, and a kill and restart. I printed notices in dark mode, in five locales and with 500 wide characters, and ran all 5,000 apartments as one visit.

I found no leak, lost data or panic, and no screen took much over six seconds. The four bugs are all in what staff's screens show.

### Bugs
1. **The drawing hides one arrow when cockroaches go next door and come back.**
   - Input: 101 and 102, side by side. 102 has a sighting 25 days ago, and is treated alone 20 days ago. 101 has one 15 days ago, and is treated alone 10 days ago. 102 has another 5 days ago. Open Building.
   - Right: an arrow each way. SPEC.md has the app show where sightings appeared next door after a lone treatment, and Spread lists both.
   - Seen: only the arrow from 102 to 101. The newer one, which points to where they are now, is wholly covered by it, and so is its tooltip. The same happens between floors.
2. **A visit's card says that it's booked when its affected apartment isn't.**
   - Input: 101 has a sighting, and its visit with 102 is booked for today. Just 101 is treated, and then has another sighting today. Open Building.
   - Right: a warning that 101 isn't booked, as when a visit grows. By NOTES.md its booking is over, and this visit can't be booked for today.
   - Seen: "Seen in 101, Next door 102, Booked for Sat, Jan 9", with no warning. "Booked days" has only 102, and the server refuses to book or treat 101 that day.
3. **A treatment that's entered late gets a false warning that a neighbor was left out.**
   - Input: 101 has a sighting 5 days ago. 101 and 102 were both treated yesterday, but only 102's is recorded. Press Record on the visit, choose "Earlier", give a time yesterday, and unselect 102.
   - Right: no warning, since both were treated on one day. There's none if that day is today.
   - Seen: "Visit 1 also has 102. Cockroaches can move into an apartment that's left out." Following its "Choose all of visit 1" gets the treatment refused: "Apartment 102 already has a treatment recorded for that day."
4. **Searching Apartments for 202 lists every apartment that has a date.**
   - Input: a building with a 202, and recent sightings in 101 and 104. Search for "202".
   - Right: just the rows that show 202, as a search for any other apartment gives.
   - Seen: 101 and 104 too, above 202, though nothing in their rows reads "202". Any apartment with an "As of" or a "Booked" date is listed.

### For the owner to decide
README.md or NOTES.md allows each of these, and I saw each happen.
- **Should a former tenant's note be printed for whoever has the door now?** After a try with the note "Ann said her baby is ill", I cleared Ann's apartment. Its next notice had that note and "refused". A newcomer with no account would read it.
- **Should a sighting that nobody treated just go?** At 31 days old it's on no list, and the apartment reads "No recent report". SPEC.md takes it out of the visits, but nothing tells staff that it was dropped.
- **Should a check close a follow-up while the apartment is affected?** With a sighting 13 days after a treatment, and "none found" the next day, the apartment was on no list once that sighting was too old. It was never treated again.
- **Should treating early end a booking?** With both apartments treated two days before their day, they stayed booked and still got notices.
- **Should the notices' page say that a visit has grown?** The new apartment gets no notice, and only the visit's card says that it isn't booked.
- **Should Spread list a visit that left out just one neighbor?** 101 and 102 were treated, and 103 then had a sighting. That's under "Go back", with no arrow and no case.
- **Should one page give a sighting two dates?** For 23:30 in Chicago, on a device in UTC, the tenant's booking said January 7 and the card below it said Jan 8.
- **Should long names stay readable on the drawing?** A name may have 12 characters, but on a phone "Unit 201" to "Unit 208" all read "Un…", even where staff choose what was treated.

## 2027-01-09, at e9007d0
I looked where the review above didn't, on the built server and in Chromium.
- Accounts: repeated, odd and 300 invitations, old links, changing a password, and a mail relay that's down or refuses. Also Back after signing out on a shared device, and being moved or demoted with a screen open.
- Screens: People, Layout and Spread, the table's sorts and filters, and widths from 320 to 1,280 pixels. Also double presses, reporting offline, times at a clock change, odd notes, and printing with a warning on the screen.
- Data: upgrading what the version before 3a92307 saved, a file cut short, a missing store, and two servers on one folder. I couldn't try `out/backup`, since `stet deploy docker` needs a tool that wasn't installed.

I found one small bug, and no leak, lost data or panic. The questions below matter more than the bug.

### Bugs
1. **On an upright tablet, a manager's top bar runs off the screen, and takes "Sign out" with it.**
   - Input: sign in as a manager called Maria Rodriguez, and open Building in a window that's 820 pixels wide.
   - Right: the bar fits, as it does at 768 pixels, and for maintenance staff.
   - Seen: the page is 880 pixels wide, so it scrolls sideways, and "Sign out" is past the edge. That's so from 769 pixels to about 880. Even with the name "Manager", it's 829 wide.

### For the owner to decide
Nothing in SPEC.md, README.md or NOTES.md rules these out, and I saw each happen. The worst are first.
- **Should disabling a manager end the invitations that they sent?** One invited a second address as a manager, and was then disabled. The link still worked, and gave a new manager, who can disable all the others.
- **Should a newcomer's time start when they're invited?** I invited the next tenant to 101 while Ann still lived there. She then wrote a note and was moved out, and only then did they accept. They got her name and note, though her page says that later tenants don't.
- **Should recording today's visit end a sighting that came in since the work?** 801 had a sighting while the form for its booked day was open. The form kept "Just now" and gave no warning, and 801 then read "Treated". So a morning's work that's entered in the evening ends the afternoon's sightings.
- **Should naming the building end the reminder to choose a time zone?** Saving just the name removes it, and the zone stays UTC. In UTC, a sighting on the evening of January 8 in Chicago was printed as January 9, and booking that evening's date was refused as passed.
- **Should staff be able to cancel one of two visits on a day?** With both booked, 101's only sighting was taken back. Its three apartments still got notices, and had no Rebook. The only Cancel also took the other visit's five.
- **Should a canceled day come back?** 101 alone got a mistaken treatment on its booked day. Staff canceled "all that's booked" for that day, and then removed the treatment. 101 was booked again, with a notice, and its tenant was told so.
- **Should anyone be able to remove a report that's in the wrong apartment?** A tenant who was given 303 by mistake reported there, and was then moved to 306. Neither they nor a manager could take it back, so 303 kept its visit.
- **Should a manager be told that an invitation wasn't delivered?** When the relay refused the address, People still said "Invited". Only the server's log said otherwise.
- **Should Spread count calendar days?** For a treatment at 15:00 on January 5 and a sighting at 09:00 on January 7, one card gave both dates and "1 day later".
- **Should a booking in another year show its year?** On January 9, 2027, a visit that's booked for January 8, 2028 reads "Booked for Sat, Jan 8" on its card.
