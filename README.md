# Treat Together

A web app for one apartment building. Tenants report that they've seen cockroaches, or checked and found none. Maintenance staff see the building from the side, with an outline around each set of apartments that needs treating on the same day. They book a day for it, record what they treated, and see where cockroaches turned up next door after an apartment was treated alone.

    ADMIN_EMAIL=you@example.com ADMIN_PASSWORD=… stet run --watch    # http://127.0.0.1:8081, and needs Node 22.15 or later

Sign in with those, as the manager. Enter the apartments under Layout, and invite tenants and staff under People. `stet run` prints the mail that it would send. People can also join by themselves, and see nothing until a manager gives them an apartment. Any manager can demote or disable any other.

NOTES.md has the rules, and the questions that the brief left open.

## What's proved
`stet prove` shows these for every input:
- Given an apartment's history, it's affected exactly when it has a sighting from the last thirty days that came after its latest treatment. It's never "none found" without a check from those days that's later than every sighting and treatment.
- Given which apartments are affected, each is in a visit with all of its neighbors. No apartment is in two visits, none is in one without a sighting in it or next to it, and no visit could be split without parting an affected apartment from a neighbor.
- Given an apartment's history and its neighbors', the sightings that are put down to a lone treatment are exactly those that NOTES.md describes.
- Saved reports and treatments are opened only for staff, for those who live in that apartment, and by the rules below.
- No mutation lets a tenant report for another apartment, record or remove a treatment, or change a booking. None lets anyone but a manager change the building or who lives where.
- No mutation saves a report or a treatment under someone else's name, rewrites a report, removes someone else's, books a day that has passed, or removes an apartment that's in use.

## What's only tested
- Gathering the histories and the neighbors from the saved rows, numbering the visits, and all that the page shows. The visits are also compared with a slow version that follows the brief step by step.
- That nothing else a tenant is sent gives away a neighbor's report or treatment, and that earlier tenants' names and notes are withheld.
- Accounts and roles, the building's time zone, the 24 hours for taking a report back, one treatment a day, and that a booking covers its whole visit.
- Screens that are out of date, two people acting at once, lost replies and crashes.
- The largest building, of 5,000 apartments, on the built server (test/largest.mjs).

That no entry is dated in the future, and that no two apartments share a place or a name, is checked on every save.

    stet prove --thorough
    stet test --thorough --scripts

## The code
- src/condition.stet, src/grouping.stet and src/lone_treatments.stet are the brief's rules, as pure functions.
- src/state.stet has the saved data and its rules, and src/access.stet says who may see what. After changing a saved type, run `stet accept`.
- The files in src/routes.stet export what the screens in site/src/ call.

The page uses Stet's look, data tables, dialogs, menus, toasts, tooltips and comboboxes. It leaves out extra/zoomable, since the drawing is made of links and buttons that have to stay readable, so a wide building scrolls. It leaves out MultiSelect too, since a treatment's apartments are chosen on the drawing, where a missed neighbor shows.

## Putting it online
Stet's pages are experimental, and `stet doc KNOWN.pages` lists their known bugs.

For a hosting service, run `stet release --verify --target x86_64-linux-gnu` and then `stet deploy docker`, which adds a Dockerfile and out/backup. Ship everything in out/, and give it these settings. `stet doc DEPLOY BACKUPS` has the rest.
- HOST=0.0.0.0 serves other machines, and PORT is 8080 by default. HOSTS lists the names that people call it by, separated by commas, such as pests.example.com or a router's nas.lan or nas.fritz.box. The server refuses any other, apart from an address or a local name such as localhost.
- STET_BEHIND_PROXY=https says that a proxy in front of it handles TLS. With no proxy, as on a local network, set it to `none`. Passwords and cookies then travel unencrypted.
- DATA is the folder that it saves in, which has to be on a disk that lasts. After the first start, set DATA_THERE=1, so that it won't start empty if that disk is missing. Back it up with `out/backup --from FOLDER --to NEW_FOLDER`, and never with cp.
- ADMIN_EMAIL and ADMIN_PASSWORD add a manager. Use an address that's yours, since its mail can reset the password. If no manager can sign in, a new address adds another.
- SMTP is the mail relay's HOST:PORT, and SMTP_LOGIN is user:password@HOST if it needs a login. MAIL_FROM is the sender's address, and SITE_URL is where a mail's links lead.
