# Unsafe Walk Appeals

This is a school district's desk for appeals about dangerous roads. A child qualifies for the bus when their shortest safe walk to school is longer than the district allows, or when they have no safe walk at all.

- **The transportation office** lists the corners, the stretches of road between them, the schools and the pupils. It sets the limits on walking, and downloads the bus list.
- **A parent** sees their own children's routes, and can challenge a stretch as dangerous.
- **A committee member** sees who would gain or lose a ride, and rules on the youngest age that may walk the stretch. The ruling applies to every pupil at once, and the families that it concerns are mailed.

A child who stops qualifying keeps the bus on notice, until their family has been told and the last day has passed. NOTES.md has all the rules.

## Try an appeal
You need Stet, and Node 22.15 or later. Start the server, which prints its mail instead of sending it:

    ADMIN_EMAIL=you@example.com ADMIN_PASSWORD=a-long-password stet run

1. Open http://127.0.0.1:8080, sign in with that address and password, and press **Load a sample district**. You now run its office, and are also the parent of the three Okafor children, who all walk.
2. Press **See the route** for Maya Okafor, who is 5. She walks 1,310 m, along two stretches of County Highway.
3. Press **Challenge** beside the first, from Tannery to Old Bridge. Choose "No sidewalk", say what you've seen, and press **Send to the committee**.
4. An admin can't rule, so go to **People** and invite Mo, at mo@example.com, as a committee member. The server prints a link. Open it in a private window, choose a password, and sign in as Mo.
5. As Mo, press **Open the case**, and choose the age **9**. The table shows that Maya Okafor, Theo Okafor and Amara Moreau would each gain a ride, since the way round is 1,840 m and their limit is 1,600 m. The Moreaus didn't have to challenge anything.
6. Give your reasons, and press **Rule** and then **Make the ruling**.

In your first window, **Home** now says that Maya and Theo get the bus. The server prints your letter, with the subject "A ruling on a walk to school":

> The committee has ruled County Highway, from Old Bridge to Tannery, unsafe under age 9.
>
> Because of this, a child of yours now gets the bus.
>
> This answers your challenge.
>
> To see each of your children's results, sign in with this address at http://127.0.0.1:8080

## Run your own district
Stop the server, delete the folder data/, and start it again. The first screen then leads you through the corners, roads, schools and pupils. Parents join by themselves, with the address that's on their child's record.

You can paste pupils from a spreadsheet, which adds the new ones and updates the age and school of the rest. In summer, start the new year under **District** before you paste next year's ages, or those pupils get a year too many.

Before a change of yours gives a ride or takes one, you're shown whose. **Notices** lists the families that haven't been told yet, and lets you record telling one yourself. To put a new corner along a stretch, split the stretch, so that both halves keep its ruling.

## What's proved
These hold for every input. Each names the files in src/ that have its claims.

- **Walks** (walks, rides, results, directions). A child's route leads from home to school, and uses no stretch that's closed or unsafe at their age. No safe walk is shorter. A child qualifies just when no safe walk is within their limit. The register, and a parent's list of their children, have each pupil with that result.
- **Rulings** (previews, appeals, rulings, rules). A case lists every pupil whose result a ruling could change, and the ruling gives each the result that was listed. It's accepted just when a committee member confirms the case as it now stands, has no challenge of their own waiting on it, and isn't easing a closed stretch. Nothing else changes who may walk a stretch, and no ruling is edited or erased.
- **Notice** (notices, notice_list, office_changes, rules). A child who stops qualifying is given at least a whole period, and the last day never moves earlier. Unless they qualify again or leave the register, the notice only ends once the family has been told and that day has passed. A family is only told by a letter that's accepted within three days, or by an officer's record. A change of address gives the notice afresh.
- **The office's changes** (office_changes, splitting, rules). Only the office changes the records. A change that makes a listed pupil start or stop qualifying is only saved if it confirms the true list of those pupils. That covers changes to a stretch, the limits, a school or a pupil, a paste and a new year. Splitting a stretch keeps its rulings, and changes nobody's ride or length of walk.
- **Pastes** (pasting). An accepted paste gives each row's pupil its age and school. It changes no listed pupil's name, home or addresses, and pasting it again changes nothing.
- **Letters** (news, letters, letter_wording). A parent is due news of a lost or gained ride just when that's true of their child. Bringing a waiting letter up to date drops the news of any child who has left its address, unless a release from before notices wrote it. A letter that tells of a ride gained has a reminder just when a child at that address is still on notice.
- **Privacy** (access, privacy, challenges). A parent can read only their own children's records and their own challenges. Only its author makes or withdraws a challenge. Another family's child, notice or challenge makes no difference to the route, the map or the rulings that a parent is sent, or to the answer when they challenge.

The proofs end at what the server returns, and say nothing of a panic or of speed. They trust Stet's store and sign-in, and that two cases or lists never share a hash. Confirming a list shows that it was fetched, and not that anyone read it.

A few rules are checked on every change instead, and a change that broke one wouldn't be saved. An account keeps the address that it has shown is its own, and only an admin sets someone else's name or address. Only one stretch joins two corners, and a notice is for a pupil on the register. Every corner and school that's in use is on the map, which the proofs about splits and notice rely on.

## What's only tested
The tests in src/history/ play random histories through the server, and compare what everyone is sent with a slow and plain district. They and the other tests cover the rest:

- Every screen and the bus list are tested, and so is the example above. That includes showing the officer the same list that their change confirms.
- The tests check that a change mails the news that's due, who hears of a new route, and how each letter is worded and sent. They also check which notices a letter has in it, reading the relay's answer, and ending notices at the district's midnight.
- They check reading a paste, matching its rows to pupils, which pastes are refused, and that one is saved whole or not at all.
- They check that edits save what was typed, starting a new year, the queue of appeals, and refusing a road that's listed again.
- They check that nothing else gives a family away, and that the committee sees no parent's address and no list of notices.
- They race rulings, edits and pastes against each other, and crash the server during them.
- They run a district of 4,900 corners, 30 schools and 20,000 pupils. A ruling there takes a second or two, and other changes wait for it.

## Limits
- **A ruling covers a listed stretch, and not the road itself.** It misses a road that's listed again under another name, or in three or more pieces. It also misses one that's listed again in two pieces under its own name, if the ruled stretch was split, or the pieces were listed while it was safe. Swapping two corners' names can misplace a ruling too.
- **A paste knows a pupil only by name and home corner.** A child who has moved, or whose name is spelled differently, is added again, and removing their old record stops its bus with no notice. A curly apostrophe or an invisible character makes a name a different one. A new child with a listed pupil's name and corner is taken for that pupil. Use the form for all of those. A paste is limited to 2 MB.
- **A letter can be lost.** A family counts as told once the relay accepts its letter, which may still bounce or go unread. The office only sees a lost letter if it gave notice, and a relay's refusal can be listed as "letter waiting" for three days.
- **A parent chooses the name that a case shows,** so one can pass for another.
- **A very large district is too much.** A request is stopped after 10 seconds, and a ruling was refused on 14,400 corners, 200 schools and 90,000 pupils. With 40,000 riders' letters waiting, undoing the change was refused for memory. People takes 13 seconds to open with 20,000 accounts.

## Work on it
The server is in src/, the page is in site/src/, and share/ has what both use. Start with src/rows.stet and src/rules.stet, and then read src/walks.stet, src/rides.stet and src/notices.stet. AGENTS.md says what to keep in mind. `stet run --watch` rebuilds as you edit, and serves the page on port 8081. A change has to pass both of these, and the tests need Chromium and Python 3:

    stet prove --thorough
    stet test --thorough --scripts

The page uses Stet's look, data tables, zoomable, dialogs, toasts and comboboxes. It leaves out `uploads`, since pasting takes rows from any spreadsheet with no file to export. The row of ages is radio buttons and not `tabs`, since it's the value that a ruling sends.

## Put it online
Stet's pages are experimental. Admins give roles, and can demote or disable each other. Run `stet accept` after changing a saved type.

For a hosting service, run `stet release --verify --target x86_64-linux-gnu` and then `stet deploy docker`, which adds a Dockerfile and out/backup. Ship everything in out/, and give it these settings. `stet doc DEPLOY BACKUPS` has the rest.
- HOST=0.0.0.0 serves other machines, and PORT is 8080 by default. HOSTS lists the names that people call it by, separated by commas, such as notes.example.com or a router's nas.lan or nas.fritz.box. The server refuses any other, apart from an address or a local name such as localhost.
- STET_BEHIND_PROXY=https says that a proxy in front of it handles TLS. With no proxy, as on a local network, set it to `none`. Passwords and cookies then travel unencrypted.
- DATA is the folder that it saves in, which has to be on a disk that lasts. After the first start, set DATA_THERE=1, so that it won't start empty if that disk is missing. Back it up with `out/backup --from FOLDER --to NEW_FOLDER`, and never with cp.
- TZ is the district's time zone, such as America/New_York, which decides when a last day ends. Without it that's the machine's, which in a container is usually UTC. If the machine has no zone files, give a rule, such as EST5EDT,M3.2.0,M11.1.0.
- ADMIN_EMAIL and ADMIN_PASSWORD add an admin. Use an address that's yours, since its mail can reset the password. If no admin can sign in, a new address adds another.
- SMTP is the mail relay's HOST:PORT, and SMTP_LOGIN is user:password@HOST if it needs a login. MAIL_FROM is the sender's address, and SITE_URL is where a mail's links lead.
