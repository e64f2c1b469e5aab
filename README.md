# Treat Together

Treat Together is a web app for one apartment building that has cockroaches. Treating an apartment alone can drive them next door, so the app shows which apartments need treating on the same day.

Tenants report that they've seen cockroaches, or that they checked and found none. Maintenance staff see the building from the side, book a day for each set of apartments, print a notice for each door, and record what they treated. A manager can do all that, and also enters the apartments and invites people. Below, "staff" includes managers.

## Try it
You need Stet, and Node 22.15 or later. Start the server from this folder:

    ADMIN_EMAIL=manager@example.com ADMIN_PASSWORD=try-it-at-home stet run 2>&1 | tee server.log

1. When it prints "ready 8080", open http://127.0.0.1:8080, and sign in with that email and password. You're the manager.
2. Under **Layout**, enter 2 for "To floor" and 3 for "Apartments on each", and press **Add floors**. The building now has 101 to 103 and 201 to 203. Choose your time zone there too, and press **Save building**.
3. Under **People**, press **Invite someone**. Enter the name Ann and the email ann@example.com, choose apartment 102, and press **Invite**.
4. No mail is set up, so the server prints the invitation instead of sending it. In a second terminal, in this folder, get Ann's link:

       grep -o 'http[^"]*/reset[^"]*' server.log

5. Open the link in a private window, so that you stay signed in as the manager. Enter the password anns-own-password, press **Set password** and **Sign in with it**, and sign in as ann@example.com.
6. As Ann, press **I saw cockroaches**, choose **Kitchen**, and press **Send report**.
7. As the manager, open **Building**. It proposes one visit, for 102 and its neighbors 101, 103 and 202. Press **Book**, leave the day at today, and press **Book this day**. Ann's page now gives the day, and **Print notices** has a sheet for each of the four doors.
8. Press **Record** on the visit, and choose **Gel bait**. Since Ann's sighting is from today, the form asks when the work was done. Press **Just now**, and then **Record**. All four apartments now read "Treated", and "Go back" lists a check of 102 in 14 days.

Ctrl-C stops the server. It saves in data/, so delete that folder to start over. When you work on the code, `stet run --watch` serves the page at http://127.0.0.1:8081, and follows your edits.

## What the words mean
- A **report** is either a **sighting** of cockroaches or a **check** that found none. A **failed try** records that staff couldn't get into an apartment. Reports, treatments and failed tries are an apartment's **entries**.
- Two apartments are **neighbors** if they share a wall, a floor or a ceiling.
- An apartment is **affected** if it has a sighting from the last thirty days that came after its latest treatment.
- A **visit** is a set of apartments to treat on one day: some affected ones, and all of their neighbors.
- An apartment is **missed** if an affected neighbor was treated and it was left out. It stays missed until it's treated, or until a check finds none 14 or more days later.
- A **follow-up** is the check that's due 14 days after an affected apartment is treated, since eggs hatch later. The "Go back" list has the missed apartments and the follow-ups.
- **Spread** lists the times that cockroaches were seen next door after an apartment was treated alone.

NOTES.md has the exact rules.

## Who sees what
Nobody can create their own account, and a tenant sees nothing until a manager gives them an apartment. Any manager can demote or disable any other, which ends the invitations that they sent and nobody has accepted. Earlier versions didn't save who sent an invitation, so one of theirs keeps working until it expires, after a week. To end it sooner, withdraw it under People.

Tenants are told the day that's booked for their apartment, since they have to prepare, but not who else is in the visit. One who has reported nothing can guess from a booking or a failed try that cockroaches were reported next door. They can't tell by which neighbor, unless they have only one.

## What's proved
`stet prove` shows these for any saved data and any input. They're about what the server sends and saves, apart from the one about a visit's card.

- **The building.** Staff get each apartment once, with the condition, booking, failed tries, miss and follow-up that its own and its neighbors' entries call for. Silence never ends a miss or a listed follow-up, and a failed try changes neither of those, nor a condition or a booking. Spread and its arrows have just the cases that the rules call for.
- **Visits.** Each affected apartment is in one visit with all of its neighbors, no visit is larger than it has to be, and the one that has waited longest is first. Its card reads as booked, with no warning, only if each apartment is booked for that day, or is an unaffected neighbor that was treated on it.
- **Notices.** For today or a later day, there's one notice for each apartment that's still booked, and no other. It gives that apartment's latest sighting if it's affected, and its failed tries since its latest treatment. Its tenants are sent the same with their booking, and are asked to check exactly while a listed follow-up is due.
- **Privacy.** Only staff and those who live in an apartment get its history. Other apartments' entries and bookings make no difference to what a tenant is sent. If someone else wrote an entry about the time before a tenant moved in, that tenant never gets its name, its note or a failed try's reason, on their page or on paper.
- **Entries.** An entry is saved as it was entered, and can be dated up to a year back. Staff and those who live in an apartment can each make up to 50 reports for it in 24 hours, and take each back for 24 hours. A second treatment of an apartment on one day is refused. So is one with a time that nobody chose, if an apartment has an overdue booking or has already had a sighting today that still counts. Staff's other treatments and failed tries for the building's apartments are accepted.
- **Bookings.** A booking is accepted exactly when it's for a whole visit, or for one missed apartment that's in none, on a day from today to a year ahead on which no affected apartment in it has been treated.
- **Accounts.** A request to join without an invitation is always refused. Only a manager invites someone, changes a role or disables an account, except that ADMIN_EMAIL adds a manager. Disabling or demoting a manager marks their invitations as ended, and nobody else's.
- **Saved data.** No change, even in code that's added later, can break the rules in src/state_rules.stet, or remove an apartment that's in use. For example, a tenant can't report for another apartment, nobody can save an entry under another's name or rewrite a report, and only a manager can change the building or who lives where.

### Where the proofs stop
- Who lives in an apartment, and since when, is what a manager has entered under People. Someone who has left can read its new entries until they're moved out or disabled there. Someone with no account doesn't count, so their notice can have a reason and a note from before their time.
- A note is passed on as it was typed. Nothing stops one from naming a person or telling of a neighbor.
- The proofs trust Stet's server to say who is calling and to keep tenants from the staff's calls, its store to keep the rows, and its time zone library to give the building's date.
- A visit can grow after it's booked, and part of one can be canceled, so it isn't proved to stay booked as a whole.
- The proofs are about calls that return. That none panics or runs out of memory is only tested.
- The proof about other apartments covers a tenant's opening an apartment or their account, reporting, and taking a report back. It says nothing of signing in, joining or passwords, how long a reply takes, or the connection that keeps a page up to date.
- The rules for saved data are about changes, and not about rows that another release saved.

## What's only tested
- All that the page shows is only tested, as is its following of other people's changes. That includes the example above, asking "When?" and keeping the answer after a reload, the order of "Go back", the reminder to choose a time zone, and that nothing covers a name on a phone.
- The notices' wording and order are tested, and so is that printing saves nothing. Each takes one sheet of Letter or A4, even with the longest names and notes (test/sheets.mjs). Chromium is the only browser that has been tried.
- The rest of what staff are sent is tested: the tenants' names, the rooms, today's date, the order of the apartments, and how many groups a visit joins. The visits, the misses and the follow-ups are also compared with slow, plain versions.
- The calls that the privacy proof leaves out are tested to give a tenant nothing of a neighbor's, even in a refusal.
- Signing in and a manager's edits are tested. So is that an ended invitation's link stops working while the others still work, and that someone who is moved, demoted or disabled loses their access.
- Tests cover screens that are out of date, lost replies, crashes, and people acting at once.
- The built server is run with the largest building, of 5,000 apartments (test/largest.mjs).

That no entry is dated in the future, and that no two apartments share a place or a name, is checked on every save.

These two commands run all of the proofs and the tests:

    stet prove --thorough
    stet test --thorough --scripts

The second lists the staff's calls as not tested by the access test for tenants who leave. The access test before it tries them.

## Known bugs
- **Searching Apartments for 202 lists too much.** It also finds every apartment that has an "As of" or a "Booked" date.
- **A manager's top bar runs off an upright tablet.** From 769 to about 880 pixels wide, the page scrolls sideways, and "Sign out" can be past the edge.
- **A treatment that's entered late can get a false warning.** If a neighbor's treatment is already recorded for that earlier day, the form still says that the neighbor is left out. Ignore the warning, since following it gets the treatment refused.

## The code
- src/state.stet has the saved data, and src/state_rules.stet has the rules for changing each table. After changing a saved type, run `stet accept`.
- src/access.stet says who may see what, and src/invitations.stet ends a former manager's invitations.
- src/logs.stet reads an apartment's entries, and src/new_entries.stet numbers and dates a new one.
- src/condition.stet, src/grouping.stet, src/lone_treatments.stet, src/go_back.stet and src/try_summaries.stet work out what the entries mean, as pure functions.
- src/survey.stet is the building as staff see it. It gets each apartment from src/surveyed.stet, and the visits from src/visits.stet.
- src/notices.stet says who gets a notice and what's in it. site/src/notice_views.stet words it, for both the paper and the tenants' page.
- src/facts.stet says what the saved rows mean, for the claims, and src/lemmas/ has the steps of their proofs. Neither is compiled. src/privacy.stet has the proof about other apartments.
- The files that src/routes.stet lists export what the screens in site/src/ call.

The page uses Stet's look, data tables, dialogs, menus, popovers, toasts, tooltips and comboboxes. It leaves out extra/zoomable, since the drawing is made of links and buttons that have to stay readable, so a wide building scrolls. It leaves out MultiSelect too, since a treatment's apartments are chosen on the drawing, where a missed neighbor shows. "Go back" is cards like the visits beside it, and not a data table, since its order is fixed and its column is narrow.

## Putting it online
Stet's pages are experimental, and `stet doc KNOWN.pages` lists their known bugs.

For a hosting service, run `stet release --verify --target x86_64-linux-gnu` and then `stet deploy docker`, which adds a Dockerfile and out/backup. Ship everything in out/, and give it these settings. `stet doc DEPLOY BACKUPS` has the rest.
- HOST=0.0.0.0 serves other machines, and PORT is 8080 by default. HOSTS lists the names that people call it by, separated by commas, such as pests.example.com or a router's nas.lan or nas.fritz.box. The server refuses any other, apart from an address or a local name such as localhost.
- STET_BEHIND_PROXY=https says that a proxy in front of it handles TLS. With no proxy, as on a local network, set it to `none`. Passwords and cookies then travel unencrypted.
- DATA is the folder that it saves in, which has to be on a disk that lasts. After the first start, set DATA_THERE=1, so that it won't start empty if that disk is missing. Back it up with `out/backup --from FOLDER --to NEW_FOLDER`, and never with cp.
- ADMIN_EMAIL and ADMIN_PASSWORD add a manager. Use an address that's yours, since its mail can reset the password. If no manager can sign in, a new address adds another.
- SMTP is the mail relay's HOST:PORT, and SMTP_LOGIN is user:password@HOST if it needs a login. MAIL_FROM is the sender's address, and SITE_URL is where a mail's links lead.
