# Treat Together

A web app for one apartment building. Tenants report that they've seen cockroaches, or checked and found none. Maintenance staff see the building from the side, with an outline around each set of apartments that needs treating on the same day. They book a day for it, print a notice for each door, record what they treated, and see where cockroaches turned up next door after an apartment was treated alone. A "Go back" list has the neighbors that a treatment missed, and the follow-up checks that are due, with any tries at which staff couldn't get in.

    ADMIN_EMAIL=you@example.com ADMIN_PASSWORD=… stet run --watch    # http://127.0.0.1:8081, and needs Node 22.15 or later

Sign in with those, as the manager. Enter the apartments under Layout, and invite tenants and staff under People. `stet run` prints the mail that it would send. Nobody can create their own account, and a tenant sees nothing until a manager gives them an apartment. Any manager can demote or disable any other.

Tenants are told the day that's booked for their apartment, on their page and on its notice, since they have to prepare. Both give their own apartment's latest sighting and failed tries, and never a neighbor's. One who has reported nothing can guess from it, or from a failed try in their history, that cockroaches were reported next door. They can't tell by which neighbor, unless they have only one.

NOTES.md has the rules.

## What's proved
`stet prove` shows these for any saved rows and any input.

What people are sent:
- Staff get each apartment once, in the condition that its saved reports and treatments call for, with the time of the latest such event. It's affected exactly when it has a sighting from the last thirty days that came after its latest treatment. It's "none found" exactly when it isn't affected, and has a check from those days that came after that treatment.
- Each affected apartment is in a visit with all of its neighbors. No apartment is in two visits, none is in one without a sighting in it or next to it, and no visit could be split without parting an affected apartment from a neighbor. The visit with the oldest sighting that still counts is first.
- Staff are sent an apartment as missed exactly when NOTES.md says, with just the neighbors' treatments that it's still missed after, their days, and whether it has had a sighting since the earliest. They're sent a follow-up's due day exactly while it's open and the apartment isn't affected. Its tenants are asked to check exactly then, from that day on.
- If nothing that's saved changes, a missed apartment is still missed at any later time, and a listed follow-up is still listed with the same day.
- Staff get the number of failed tries since each apartment's latest treatment, and the latest one's reason. No failed try makes a difference to an apartment's condition, booking or follow-up, or to whether it's missed.
- Staff are sent an apartment's booking exactly while it has no treatment on that day or a later one. So are its tenants, until the day has passed.
- For a day that hasn't passed, staff get exactly one notice for each apartment that's still booked for it, and none for any other, with the building's name and the apartment's. For a day that has passed they get none.
- A notice's lines, and those on a tenant's page, come from that apartment's own entries. They have a sighting exactly when it's affected, with the rooms and the day of the latest. They have the number of failed tries since its latest treatment, and the latest one's day. Days are the building's, and a tie goes to the one that was entered last.
- That try's reason and note are on a notice exactly when each person who has been given the apartment wrote it or had it by then. On a tenant's page they go by that tenant alone.
- The lone treatments, the sightings that are put down to them and the arrows for the drawing are exactly those that NOTES.md describes.
- An apartment's history is sent only to staff and to those who live there. It has all of that apartment's reports, treatments and failed tries, no others, and the same condition. A tenant gets an entry's name and note, and a try's reason, exactly when they wrote it, or had been given the apartment both when it happened and when it was entered.
- Other apartments' reports, treatments, failed tries and bookings make no difference to the reply or the refusal that a tenant gets when they ask for any apartment or for their own account, report, or take a report back (src/privacy.stet).

What's accepted:
- A report for an apartment is accepted exactly when it's from staff or someone who lives there, is dated in the last year, and they haven't already made 50 for it in 24 hours. It's saved as it was entered. Its author can take it back for 24 hours, while they're staff or live there.
- A treatment is accepted exactly when it's dated in the last year, and names one or more apartments, all in the building and none treated that day. If one has an overdue booking, the call must also give a time, or say that "Just now" was chosen. Just those get it, and nothing else changes.
- A failed try is accepted exactly when it's dated in the last year, for an apartment in the building. It's saved as it was entered, and recording or removing one changes nothing else that's saved.
- A booking is accepted exactly when it's for a whole visit as that now stands, or for one missed apartment that's in no visit, on a day from today to a year ahead on which none of its affected apartments has been treated. Just those apartments get the day. The visit can grow afterward, and a cancellation can be for any apartments.
- A call to join is always refused.
- Only a manager invites someone, changes a role or disables an account, apart from the manager that ADMIN_EMAIL adds.

What no mutation can do, even one that's added later:
- Let a tenant report for another apartment, record or remove a treatment or a failed try, or change a booking. Let anyone but a manager change the building or who lives where.
- Save a report, a treatment or a failed try under someone else's name, rewrite a report, or remove one that's someone else's or over 24 hours old.
- Add a report to an apartment that already has 50 that the same person made in the last 24 hours.
- Record a treatment for an apartment that already has one that day, book a day that has passed, backdate a move, save an unknown time zone, or remove an apartment that's in use.

### Where the proofs stop
- They begin at a query's or a mutation's arguments, and end at its result. Those about the staff's apartments and visits go by the rows that their query reads from the store, which it does once. They trust Stet's server to say who is calling and to keep tenants from the staff's exports, and its store to keep the rows.
- They're about calls that return. That none panics or runs out of memory is only tested.
- They trust Stet's time zone library to give a moment's date in the building's zone.
- The proof about other apartments covers the five exports that it names, and not signing in, joining or passwords. It says nothing of how long a reply takes, or of the connection that keeps a page up to date.
- The last list is about changes, and not about rows that another release saved.

## What's only tested
- All that the page shows, and its following of other people's changes. That includes asking when an overdue visit was done, and saying that "Just now" was chosen only if it was. It also includes the order of the "Go back" list, and marking what's due today or overdue.
- That no arrow or mark covers an apartment's name, and that the figures line up, at three sizes of phone.
- The link to the follow-ups that are due, and its number.
- The notices' wording and order, that printing saves nothing, and that no menu or button is printed. In Chromium, each takes one sheet of Letter or A4, even with the longest names and notes (test/sheets.mjs). No other browser has been tried.
- That a reload keeps the treatment form's apartments and its answer to "When?", after drawn steps and with 3,699 chosen.
- The rest of what staff are sent: the tenants' names, without those who are disabled, the rooms, today's date, the order of the apartments, how many groups a visit joins, and which of two tries at one moment is the latest. The visits are also compared with a slow version that follows the brief step by step, and the misses and follow-ups with one that replays what happened.
- That no export at all gives a tenant a neighbor's report, treatment or failed try, the reason for their booking, or an earlier name, note or try's reason, even in a refusal.
- Accounts, what a manager's edits save, and that someone who is moved, demoted or disabled loses their access.
- Screens that are out of date, lost replies and crashes, and people acting at once, in eight races with 128 timings each.
- The largest building, of 5,000 apartments, on the built server (test/largest.mjs).

That no entry is dated in the future, and that no two apartments share a place or a name, is checked on every save.

    stet prove --thorough
    stet test --thorough --scripts

The second lists the staff's exports as not tested by the access test for tenants who leave. The access test before it tries them.

## The code
- src/condition.stet, src/grouping.stet, src/lone_treatments.stet and src/go_back.stet are the rules, as pure functions.
- src/state.stet has the saved data and its rules, and src/access.stet says who may see what. After changing a saved type, run `stet accept`.
- src/notices.stet says who gets a notice and what's in it. site/src/notice_views.stet words it, for both the paper and the tenants' page.
- src/facts.stet says what the saved rows mean, for the claims. It's never compiled, and nor is src/lemmas/.
- The files in src/routes.stet export what the screens in site/src/ call.

The page uses Stet's look, data tables, dialogs, menus, toasts, tooltips and comboboxes. It leaves out extra/zoomable, since the drawing is made of links and buttons that have to stay readable, so a wide building scrolls. It leaves out MultiSelect too, since a treatment's apartments are chosen on the drawing, where a missed neighbor shows. "Go back" is cards like the visits beside it, and not a data table, since its order is fixed and its column is narrow.

## Putting it online
Stet's pages are experimental, and `stet doc KNOWN.pages` lists their known bugs.

For a hosting service, run `stet release --verify --target x86_64-linux-gnu` and then `stet deploy docker`, which adds a Dockerfile and out/backup. Ship everything in out/, and give it these settings. `stet doc DEPLOY BACKUPS` has the rest.
- HOST=0.0.0.0 serves other machines, and PORT is 8080 by default. HOSTS lists the names that people call it by, separated by commas, such as pests.example.com or a router's nas.lan or nas.fritz.box. The server refuses any other, apart from an address or a local name such as localhost.
- STET_BEHIND_PROXY=https says that a proxy in front of it handles TLS. With no proxy, as on a local network, set it to `none`. Passwords and cookies then travel unencrypted.
- DATA is the folder that it saves in, which has to be on a disk that lasts. After the first start, set DATA_THERE=1, so that it won't start empty if that disk is missing. Back it up with `out/backup --from FOLDER --to NEW_FOLDER`, and never with cp.
- ADMIN_EMAIL and ADMIN_PASSWORD add a manager. Use an address that's yours, since its mail can reset the password. If no manager can sign in, a new address adds another.
- SMTP is the mail relay's HOST:PORT, and SMTP_LOGIN is user:password@HOST if it needs a login. MAIL_FROM is the sender's address, and SITE_URL is where a mail's links lead.
