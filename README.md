# Unsafe Walk Appeals

A school bus appeal desk. Children get the bus when their shortest safe walk is longer than the district allows, or when they have none.

- **The transportation office** lists the corners, the stretches of road, the schools and the pupils, sets the limits, and downloads the bus list. Before a change gives a ride or takes one, it's shown whose. To put a new corner along a stretch, it splits the stretch, and both halves keep its ruling.
- **Parents** see their own children's routes, and challenge a stretch that's dangerous.
- **The committee** sees who each age would give a ride or take one from, and rules on the youngest that may walk the stretch. That applies to every pupil at once, and is mailed to the families that it concerns.

When the office closes or removes a stretch, the family of each child who walked it is mailed, whether that child now rides or has a different route.

**A child who stops qualifying keeps the bus on notice,** for 14 days unless the office sets another period. Their family is mailed the last day, and until it has been told, the child rides on. Under Notices, the office sees who is untold and why, and records telling a family itself.

**Rows pasted from a spreadsheet add pupils, and update those who are listed.** A row with a listed pupil's name and home corner gives them its age and school. So a child who has moved home, or whose name is spelled differently, is added again, and a new child with a listed pupil's name and corner is taken for that pupil. Use the form for those, and to change an address. One press saves a paste, unless it would give a listed pupil a ride or take one, when the office confirms that first. In summer, start the new year before pasting next year's ages, or those pupils get a year too many.

**Each pasted line is one row,** so a cell can't hold a line break, and a row is refused if a quotation mark opens one of its cells and isn't closed on that line. The first row that isn't blank decides what separates the cells of every row: tabs if it has one, and otherwise commas.

**A ruling covers the stretch that's listed, and the parts that it's split into.** A new stretch is refused if it and one other would double an unsafe stretch under the same road name, or if it's a ruled stretch that was split, listed again. Any other new stretch is safe until it's ruled on. So the office can still undo a ruling by listing the road again under another name, even one that it later corrects, or in three or more pieces. Swapping two corners' names can misplace a ruling too.

NOTES.md has the rules, and any question that's still open.

## Starting it

    ADMIN_EMAIL=you@example.com ADMIN_PASSWORD=a-long-password stet run --watch

Open http://127.0.0.1:8081 and sign in. Set up your district from the first screen, or load the sample there. An admin can't rule, so invite a committee member under People. Parents join by themselves, with the address that's on their child's record. `stet run` prints the mail that it would send. It needs Node 22.15 or later, and the tests also need Chromium and Python 3.

    stet prove --thorough
    stet test --thorough --scripts

## What's proved
Walks and rides, for any map, limits, age, home and school (src/walks.stet, src/rides.stet):
- The walk that's found joins home to school, and uses no stretch that's closed or ruled unsafe at that age.
- No safe walk is shorter, the length that's given is that walk's, and the search always ends.
- A child qualifies for a ride just when no safe walk is within their limit. So a child with no safe walk always does.

What the server sends (src/results.stet, src/directions.stet):
- The register has every pupil, and a parent's list has all of their children and no others. Each has the result that's due on the saved map, for their own age, home and school, and their own notice, with no last day while it's untold.
- A child's route leads step by step from home to school, by saved stretches that are open and safe at their age, and adds up to the length in their result.

Rulings (src/previews.stet, src/appeals.stet, src/rulings.stet):
- A case lists every pupil whose result any ruling on the stretch could change, with their result today and under each ruling. A stricter ruling takes nobody's ride away.
- A ruling is accepted just when it's from a committee member who has no challenge of their own waiting on the stretch, who confirms the case's challenges and results as they now stand, and who isn't letting more ages walk a closed stretch. No other code can add a ruling.
- After a ruling, each pupil in its case has the result that the case gave for that ruling, and nobody else's has changed.

Notice (src/notices.stet, src/notice_list.stet, src/pupils.stet):
- Any change that stops a child qualifying puts them on notice, with their family untold. Unless they qualify again or are taken off the register, nobody who is signed in can end that notice, and the server can only end it once the family has been told.
- The nightly job ends a notice just when the family has been told and the last day has passed. That it runs at the district's midnight and as the server starts, with the right date, is only tested.
- A ruling or an office change gives each child who stops qualifying a last day at least a whole period after the change, and cancels the notice of each who starts. No running notice's last day ever moves earlier.
- A family counts as told by letter just when the mail relay accepts a letter with their current notice, within three days. Reading the relay's answer, and which notices a letter has in it, are only tested.
- Nobody who is signed in can mark a family as told by letter. Only the office can record telling one, in the officer's own name. The last day is then the one that the officer saw: a whole period from that day, unless it was already later.
- If the parents' addresses change during a notice, the family is untold again, with at least a whole period to go.

The office's look (src/office_changes.stet, src/shifts.stet):
- A change that makes a listed pupil start or stop qualifying is only saved if it confirms the true list of those pupils, with their results before and after, and the last day. That covers adding, editing or removing a stretch, setting the limits, editing a school or a pupil, pasting pupils, and starting a year. That the officer is shown this same list is only tested.

Pasting, if the paste is accepted (src/pasting.stet):
- Each listed pupil who has a row takes its age and school. Everyone stays on the register with the same name, home and addresses, and a pupil with no row keeps their whole record.
- Afterward, every row has a pupil on the register with its age and school. Pasting the same rows again changes no record, and adds none.
- The rest is only tested: reading the rows, matching a row to a pupil by name and home corner, that an updated pupil isn't also added again, a new pupil's addresses, which pastes are refused, and the three counts.

Letters (src/news.stet, src/shifts.stet, src/letters.stet):
- A parent is due news of a lost or gained ride just when that's true of a child of theirs, and of an answered challenge just when they made it.
- After a ruling, they're due news of a new route if their child walks both before and after, and the length changes. It's never due for a child who qualifies, or who isn't theirs.
- Bringing a waiting letter up to date keeps just the news of children whose records have its address, and any answer to a challenge. That doesn't cover a letter left waiting by a release from before notices.
- The reminder is added to a letter's body just when it has news of a ride gained, and a child with its address is on notice.
- The rest is only tested: who hears of a new route when a stretch is closed or removed, that a change mails the news that's due, and that each letter goes through those two steps as it's sent.

Splits (src/splitting.stet, src/split_walks.stet):
- A split that's accepted replaces the stretch with two that meet at the new corner, at the distance that was given, and add up to its length. Both have its road name and its rulings, and are closed if it was. So no age may walk a part that they couldn't before.
- No pupil's ride or length of walk changes.

For every change that the server can make (src/rules.stet):
- Who may walk a stretch changes only with a new ruling, and just as that says. No more ages are let onto one while it's closed.
- A new stretch starts with no ruling, unless it's half of a split, which starts with those of its whole. No stretch is split while a challenge waits on it.
- Only a committee member adds a ruling, in their own name, and never on a challenge of theirs that's waiting. No ruling is edited or erased.
- Only the office changes the roads, schools, limits, period of notice and pupils. It can't move a stretch to other corners, or take one that has a challenge or a ruling off the map, except by splitting it.
- Only the parent of a pupil makes a challenge. Only its author makes or withdraws it, and not once it has been answered. A challenge or a withdrawal that NOTES.md allows is accepted (src/challenges.stet).

Privacy (src/access.stet, src/privacy.stet):
- A parent can read just the records of pupils who have their address, and the challenges that they made. Staff can read any. Apart from the store's own checks and indexes, no code can open either without that check.
- Another family's child, notice or challenge makes no difference to what a parent is sent for a route, the map, the schools, the limits, the rulings or their own account, or to the answer when they challenge or withdraw. That includes each refusal. Nor does another family's notice or challenge affect their list of children.
- Keeping parents' addresses and the list of notices from the committee is only tested.

### Where the proofs stop
- They end at what an export returns. Of the page, only its list of who would gain or lose a ride under a ruling is proved, and not how that's counted or drawn.
- They're about calls that return, and say nothing of a panic or of how long a reply takes.
- They take Stet's store and sign-in on trust.
- A family counts as told once the relay accepts its letter, which may still bounce or go unread.
- They're about listed stretches, and not the road itself. Refusing a road that's listed again is only tested.
- They're about a pupil's record, and not the child. One who is added again is a new pupil, and removing their old record stops its bus with no notice.
- A case is about the map as it is. It doesn't show what a ruling will do once a closed stretch reopens, or the pupils are older (NOTES.md).
- A ruling or an office change confirms its case or list by sending back a hash of it. That shows that it was fetched, and not that anyone read it. The proofs take on trust that two cases or lists never have the same hash.
- The claims about a case need each stretch to be saved under its own id. Every change is proved to keep that, and rows that another release saved are checked at the start.
- The claims that a split changes no result, and that no change stops a bus without notice, need every corner that's in use to be on the map, which is checked on every change.

## What's checked on every change
These aren't proved, but a change that broke one wouldn't be saved:
- An account's address is the one that it has shown is its own. It never changes, and only goes when the account does.
- Only an admin sets someone else's name or address.
- Only one stretch joins two corners, and a corner or a school that's in use stays on the map.
- A notice is for a pupil on the register.

## What's only tested
src/history/ plays drawn histories of edits, pastes, splits, challenges, rulings, restarts, passing days, and refused or delayed mail through the server. After each step, it compares what the office, the committee and each parent are sent, and the mail, with a slow and plain district. It and the scenes cover these:
- Every screen, and the bus list.
- The list of notices, its order, and why a family is untold. That a day is the server's local one, and that a new period or any other edit leaves a notice alone.
- That the office is asked to look just when someone would start or stop qualifying, and is shown the list again if it has changed. That a change which is then saved brings no warning, on any screen.
- That the office's edits save what was typed, and starting a new year.
- That a paste is saved whole or not at all, which is left to Stet's store, and that a refusal names its first bad row, which is also tried on drawn lines.
- The queue of appeals, the challenges that a case lists, the answer that a parent reads, and the reason that's given for a detour.
- That a split which NOTES.md allows is accepted, where its corner is drawn, and that it sends no mail. That earlier rulings and challenges are still read from every part, and that a case from before it can't be ruled on.
- That each letter is worded and sent with its news in order and its last day, that one with nothing left isn't sent, that a family's letters come in order, and just who is told of a new route.
- That a ruling moves no child between two equal walks unless one of them uses its stretch.
- That nothing else gives a family away, such as a parent's list of their own challenges, or the order of their children. Tests compare all that a parent is sent, with and without another family's child, notice or challenge.
- Rulings that race each other, a challenge, a split or a new pupil, in about ten orders each, office changes that race each other or a record of telling, two pastes that race, and a ruling, an office change or a paste that meets a crash.
- That it's quick enough, which is tried on a district of 4,900 corners, 30 schools and 20,000 pupils. A ruling there takes about a second, and other changes wait for it. An office change that could affect everyone takes about half that, and so does its preview. A paste that moves every pupil takes nearly a second. That grows with the corners times the schools, and a request is stopped after 10 seconds.

## Reading it
Start with src/rows.stet and src/rules.stet, and then src/walks.stet, src/rides.stet and src/notices.stet. The other files in src/ export what the screens in site/src/ call, and share/ has what both sides use. Most tests start from the village in src/village.tests, or the town in src/town.tests, which are small enough to work out by hand.

The page uses Stet's look, data tables, zoomable, dialogs, toasts and comboboxes. Pupils are pasted and not uploaded, since that takes rows from any spreadsheet with no file to export, so it leaves `uploads`. The row of ages is radio buttons and not `tabs`, since it's the value that a ruling sends.

## Putting it online
Stet's pages are experimental. Admins give roles, and can demote or disable each other. Run `stet accept` after changing a saved type.

For a hosting service, run `stet release --verify --target x86_64-linux-gnu` and then `stet deploy docker`, which adds a Dockerfile and out/backup. Ship everything in out/, and give it these settings. `stet doc DEPLOY BACKUPS` has the rest.
- HOST=0.0.0.0 serves other machines, and PORT is 8080 by default. HOSTS lists the names that people call it by, separated by commas, such as notes.example.com or a router's nas.lan or nas.fritz.box. The server refuses any other, apart from an address or a local name such as localhost.
- STET_BEHIND_PROXY=https says that a proxy in front of it handles TLS. With no proxy, as on a local network, set it to `none`. Passwords and cookies then travel unencrypted.
- DATA is the folder that it saves in, which has to be on a disk that lasts. After the first start, set DATA_THERE=1, so that it won't start empty if that disk is missing. Back it up with `out/backup --from FOLDER --to NEW_FOLDER`, and never with cp.
- TZ is the district's time zone, such as America/New_York, which decides when a last day ends. Without it that's the machine's, which in a container is usually UTC. If the machine has no zone files, give a rule, such as EST5EDT,M3.2.0,M11.1.0.
- ADMIN_EMAIL and ADMIN_PASSWORD add an admin. Use an address that's yours, since its mail can reset the password. If no admin can sign in, a new address adds another.
- SMTP is the mail relay's HOST:PORT, and SMTP_LOGIN is user:password@HOST if it needs a login. MAIL_FROM is the sender's address, and SITE_URL is where a mail's links lead.
