# Unsafe Walk Appeals

A school bus appeal desk. Children get the bus when their shortest safe walk is longer than the district allows, or when they have none.

- **The transportation office** lists the corners, the stretches of road, the schools and the pupils, sets the limits, and downloads the bus list.
- **Parents** see their own children's routes, and challenge a stretch that's dangerous.
- **The committee** sees who each age would give a ride or take one from, and rules on the youngest that may walk the stretch. That applies to every pupil at once, and is mailed to the families that it concerns.

NOTES.md has the rules, and the questions that the brief left open.

## Starting it

    ADMIN_EMAIL=you@example.com ADMIN_PASSWORD=a-long-password stet run --watch

Open http://127.0.0.1:8081 and sign in. Set up your district from the first screen, or load the sample there. An admin can't rule, so invite a committee member under People. Parents join by themselves, with the address that's on their child's record. `stet run` prints the mail that it would send. It needs Node 22.15 or later, and the tests also need Chromium and Python 3.

    stet prove --thorough
    stet test --thorough --scripts

## What's proved
For any map, limits, age, home and school (src/walks.stet, src/rides.stet):
- The walk that's found joins home to school, and uses no stretch that's closed or ruled unsafe at that age.
- No safe walk is shorter, and the length that's given is that walk's.
- A child gets a ride just when no safe walk is within their limit. So a child with no safe walk always gets one.

For every change that the server can make (src/rules.stet):
- Who may walk a stretch changes only with a new ruling, and just as that says.
- Only a committee member adds a ruling, in their own name, and never on a challenge of theirs that's waiting. No ruling is edited or erased.
- Only the office changes the roads, schools, limits and pupils. It can't move a stretch to other corners, or remove one that has a challenge or a ruling.
- Only its author makes or withdraws a challenge, and not once it has been answered.

About privacy (src/access.stet):
- Apart from the store's own check of each change, one function opens a pupil's record and one opens a challenge. They give a parent only a pupil who has their address, and only their own challenge.

## What's only tested
- That each screen and query hands the proved search the saved map and the right pupil, and shows its answer. Nothing about the page is proved, except which changes of result count as gaining or losing a ride.
- That a preview gives the result that the ruling then does, and that a ruling is refused if its case has changed.
- That nothing else gives a family away. Tests compare all that a parent is sent, with and without another family's child or challenge.
- That the search ends, which is tried on a district of 900 corners and 5,000 pupils.
- The mail, pasting pupils and starting a new year.

These are checked on every change, and not proved: only one stretch joins two corners, a corner or a school that's in use stays on the map, and an account's address never changes.

## Reading it
Start with src/rows.stet and src/rules.stet, and then src/walks.stet and src/rides.stet. The other files in src/ export what the screens in site/src/ call, and share/ has what both sides use. Most tests start from the village in src/village.tests, which is small enough to work out by hand.

The page uses Stet's look, data tables, zoomable, dialogs, toasts and comboboxes. Pupils are pasted and not uploaded, since that takes rows from any spreadsheet with no file to export, so it leaves `uploads`. The row of ages is radio buttons and not `tabs`, since it's the value that a ruling sends.

## Putting it online
Stet's pages are experimental. Admins give roles, and can demote or disable each other. Run `stet accept` after changing a saved type.

For a hosting service, run `stet release --verify --target x86_64-linux-gnu` and then `stet deploy docker`, which adds a Dockerfile and out/backup. Ship everything in out/, and give it these settings. `stet doc DEPLOY BACKUPS` has the rest.
- HOST=0.0.0.0 serves other machines, and PORT is 8080 by default. HOSTS lists the names that people call it by, separated by commas, such as notes.example.com or a router's nas.lan or nas.fritz.box. The server refuses any other, apart from an address or a local name such as localhost.
- STET_BEHIND_PROXY=https says that a proxy in front of it handles TLS. With no proxy, as on a local network, set it to `none`. Passwords and cookies then travel unencrypted.
- DATA is the folder that it saves in, which has to be on a disk that lasts. After the first start, set DATA_THERE=1, so that it won't start empty if that disk is missing. Back it up with `out/backup --from FOLDER --to NEW_FOLDER`, and never with cp.
- ADMIN_EMAIL and ADMIN_PASSWORD add an admin. Use an address that's yours, since its mail can reset the password. If no admin can sign in, a new address adds another.
- SMTP is the mail relay's HOST:PORT, and SMTP_LOGIN is user:password@HOST if it needs a login. MAIL_FROM is the sender's address, and SITE_URL is where a mail's links lead.
