# Treat Together

A web app for one apartment building. Tenants report that they've seen cockroaches, or checked and found none. Maintenance staff see the building from the side, with an outline around each set of apartments that needs treating on the same day. They book a day for it, print a notice for each door, record what they treated, and see where cockroaches turned up next door after an apartment was treated alone. A "Go back" list has the neighbors that a treatment missed, and the follow-up checks that are due, with any tries at which staff couldn't get in.

    ADMIN_EMAIL=you@example.com ADMIN_PASSWORD=… stet run --watch    # http://127.0.0.1:8081, and needs Node 22.15 or later

Sign in with those, as the manager. Enter the apartments under Layout, and invite tenants and staff under People. `stet run` prints the mail that it would send. Nobody can create their own account, and a tenant sees nothing until a manager gives them an apartment. Any manager can demote or disable any other, which ends the invitations that they sent and nobody has accepted. Earlier versions didn't save who sent an invitation, so one of theirs keeps working until it expires, after a week. To end it sooner, withdraw it under People.

Tenants are told the day that's booked for their apartment, on their page and on its notice, since they have to prepare. Both give their own apartment's latest sighting and failed tries, and never a neighbor's. One who has reported nothing can guess from it, or from a failed try in their history, that cockroaches were reported next door. They can't tell by which neighbor, unless they have only one.

NOTES.md has the rules.

## What's proved
`stet prove` shows these for any saved rows and any input. They're about what the server sends and saves, apart from one about a visit's card. How the page shows it is only tested.

What staff are sent:
- Each apartment is listed once, with its condition and the time of the report or treatment behind it. It's "affected" exactly when it has a sighting from the last thirty days that came after its latest treatment. Otherwise it's "none found" exactly when a check in those days, after that treatment, found none. It also has the time of its latest sighting from today that still counts, if any.
- Each affected apartment is in a visit with all of its neighbors. No apartment is in two visits, or in one without a sighting in it or next to it. No visit could be split without parting an affected apartment from a neighbor. The visit with the oldest sighting that still counts is first.
- An apartment is listed as missed exactly when a neighbor was treated for a sighting, and it has had neither a treatment on that day or later, nor a check that found none 14 or more days on. Staff get those neighbors and days, and whether it has had a sighting since the first of those treatments.
- A follow-up is listed, with its due day, exactly while it's open and the apartment isn't affected. NOTES.md says what opens and closes one. Time alone never ends a miss or a listed follow-up, or moves its day.
- Each apartment has the number of failed tries since its latest treatment, and the latest one's reason. A failed try never changes a condition, a booking, a miss or a follow-up.
- An apartment's booking is listed exactly while it has no treatment on that day or a later one.
- The page only counts a visit as booked, with no warning, if each affected apartment in it is booked for that day, and each neighbor is too or was treated on it.
- Spread lists a treatment exactly when no neighbor was treated that day, and a sighting next door followed it. The sighting has to come within thirty days, and before the treated apartment's next treatment. An arrow is sent for each wall, floor or ceiling that such a sighting crossed in the last thirty days, in each direction.

What's on a notice:
- For today or a later day, there's exactly one notice for each apartment that's still booked for it, and none for any other. It has the building's name and the apartment's. A day that has passed has none.
- It has the rooms and the day of the apartment's latest sighting, exactly when the apartment is affected. It has the number of its failed tries since its latest treatment, and the latest one's day. Days are the building's, and of two entries at one moment, the one entered last is the latest.
- It has that try's reason and note, unless someone who lives there moved in after the try and didn't write it.

What tenants are sent:
- Only staff and those who live in an apartment get its history. That has all of its reports, treatments and failed tries, no others, and the condition that staff see.
- A tenant gets an entry's name and note, and a try's reason, exactly when they wrote it or had moved in by the time that it happened.
- They get their own booking until its day has passed, with the same sighting and tries as its notice. The try's reason and note go by the rule above.
- They're asked to check exactly while their apartment has a listed follow-up that's due or overdue.
- Other apartments' reports, treatments, failed tries and bookings make no difference to any reply or refusal that a tenant gets when they open an apartment or their account, report, or take a report back (src/privacy.stet).

What's accepted:
- A report is accepted exactly when it's from staff or someone who lives there, is dated in the last year, and they don't already have 50 for that apartment from the last 24 hours. It's saved as it was entered. Its author can take it back for 24 hours, while they're staff or live there.
- A treatment is accepted exactly when it's dated in the last year, and names one or more of the building's apartments, none already treated that day. If one has an overdue booking, or a sighting from today that still counts, staff must also give a time or choose "Just now". So a time that nobody chose never ends a sighting from today that has already been entered. Just those apartments get the treatment, and nothing else changes.
- A failed try is accepted exactly when it's dated in the last year, for an apartment in the building. It's saved as it was entered, and recording or removing one changes nothing else that's saved.
- A booking is accepted exactly when it's for a whole visit as that now stands, or for one missed apartment that's in no visit. Its day has to be from today to a year ahead, and not one on which an affected apartment in it has been treated. Just those apartments get the day. A visit can grow afterward, and part of one can be canceled, so it isn't proved to stay booked as a whole.
- A request to join without an invitation is always refused.
- Only a manager invites someone, changes a role or disables an account. The one exception is that ADMIN_EMAIL adds a manager.
- An invitation is saved with the manager who sent it, and disabling or demoting them marks all of theirs as ended, and nobody else's. That those links then stop working, and that anyone who had accepted is left alone, is only tested.

What no change to the saved data can do, even in code that's added later:
- Let a tenant report for another apartment, record or remove a treatment or a failed try, or change a booking.
- Let anyone but a manager change the building or who lives where.
- Save a report, a treatment, a failed try or an invitation under someone else's name.
- Let anyone but a manager clear the mark on an invitation that has ended.
- Rewrite a report, or remove a report that's someone else's or was entered over 24 hours ago.
- Add a report to an apartment that already has 50 that the same person made in the last 24 hours.
- Record a treatment for an apartment that already has one that day, book a day that has passed, backdate a move, save an unknown time zone, or remove an apartment that has tenants, a history or a booking.

### Where the proofs stop
- Who lives in an apartment, and since when, is what a manager has entered under People. Someone who has left can read its new entries until they're moved out or disabled there. Someone with no account doesn't count, so their notice can have a reason and a note from before their time.
- A note is passed on as it was typed. Nothing stops one from naming a person or telling of a neighbor.
- The proofs trust Stet's server to say who is calling and to keep tenants from the staff's calls, its store to keep the rows, and its time zone library to give the building's date.
- They're about calls that return. That none panics or runs out of memory is only tested.
- The proof about other apartments covers just the calls that it names. It says nothing of signing in, joining or passwords, how long a reply takes, or the connection that keeps a page up to date.
- The last list is about changes, and not about rows that another release saved.

## What's only tested
- All that the page shows, and its following of other people's changes. That includes asking when the work was done, for an overdue visit or after one of today's sightings, and saying that "Just now" was chosen only if it was. It also includes the order of the "Go back" list, and marking what's due today or overdue.
- That no arrow or mark covers an apartment's name, and that the figures line up, at three sizes of phone. That no arrow covers another, there and on a wide screen.
- That managers are asked for a time zone exactly until one has chosen it.
- The link to the follow-ups that are due, and its number.
- The notices' wording and order, that printing saves nothing, and that no menu or button is printed. In Chromium, each takes one sheet of Letter or A4, even with the longest names and notes (test/sheets.mjs). No other browser has been tried.
- That a reload keeps the treatment form's apartments and its answer to "When?", after drawn steps and with 3,699 chosen.
- The rest of what staff are sent: the tenants' names, without those who are disabled, the rooms, today's date, the order of the apartments, how many groups a visit joins, and which of two tries at one moment is the latest. The visits are also compared with a slow version that follows the brief step by step, and the misses and follow-ups with one that replays what happened.
- That no export at all gives a tenant a neighbor's report, treatment or failed try, the reason for their booking, or an earlier name, note or try's reason, even in a refusal.
- That an invitation works only while its sender has stayed an enabled manager, and that the others' links still work, after drawn steps, with restarts and with mail that's held up.
- Accounts, what a manager's edits save, and that someone who is moved, demoted or disabled loses their access.
- Screens that are out of date, lost replies and crashes, and people acting at once, in eleven races with 128 timings each.
- The largest building, of 5,000 apartments, on the built server (test/largest.mjs).

That no entry is dated in the future, and that no two apartments share a place or a name, is checked on every save.

    stet prove --thorough
    stet test --thorough --scripts

The second lists the staff's exports as not tested by the access test for tenants who leave. The access test before it tries them.

## The code
- src/condition.stet, src/grouping.stet, src/lone_treatments.stet and src/go_back.stet are the rules, as pure functions.
- src/state.stet has the saved data and its rules, and src/access.stet says who may see what. After changing a saved type, run `stet accept`.
- src/invitations.stet ends a former manager's invitations.
- src/notices.stet says who gets a notice and what's in it. site/src/notice_views.stet words it, for both the paper and the tenants' page.
- src/facts.stet says what the saved rows mean, for the claims. It's never compiled, and nor is src/lemmas/.
- The files in src/routes.stet export what the screens in site/src/ call.

The page uses Stet's look, data tables, dialogs, menus, popovers, toasts, tooltips and comboboxes. It leaves out extra/zoomable, since the drawing is made of links and buttons that have to stay readable, so a wide building scrolls. It leaves out MultiSelect too, since a treatment's apartments are chosen on the drawing, where a missed neighbor shows. "Go back" is cards like the visits beside it, and not a data table, since its order is fixed and its column is narrow.

## Putting it online
Stet's pages are experimental, and `stet doc KNOWN.pages` lists their known bugs.

For a hosting service, run `stet release --verify --target x86_64-linux-gnu` and then `stet deploy docker`, which adds a Dockerfile and out/backup. Ship everything in out/, and give it these settings. `stet doc DEPLOY BACKUPS` has the rest.
- HOST=0.0.0.0 serves other machines, and PORT is 8080 by default. HOSTS lists the names that people call it by, separated by commas, such as pests.example.com or a router's nas.lan or nas.fritz.box. The server refuses any other, apart from an address or a local name such as localhost.
- STET_BEHIND_PROXY=https says that a proxy in front of it handles TLS. With no proxy, as on a local network, set it to `none`. Passwords and cookies then travel unencrypted.
- DATA is the folder that it saves in, which has to be on a disk that lasts. After the first start, set DATA_THERE=1, so that it won't start empty if that disk is missing. Back it up with `out/backup --from FOLDER --to NEW_FOLDER`, and never with cp.
- ADMIN_EMAIL and ADMIN_PASSWORD add a manager. Use an address that's yours, since its mail can reset the password. If no manager can sign in, a new address adds another.
- SMTP is the mail relay's HOST:PORT, and SMTP_LOGIN is user:password@HOST if it needs a login. MAIL_FROM is the sender's address, and SITE_URL is where a mail's links lead.
