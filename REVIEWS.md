# Reviews

## 2027-01-09, of 14e1b41
Two bugs were found, both in what the office is told. Nothing tried gave a wrong walk or ride, or showed a parent another family's child.

Each case starts from the town in src/town.tests, with Park Middle at Park. Highway is unsafe under 12, Ann's Ada (6) rides, and her Ben (10) walks 1,800 m.

### Bugs, worst first
**1. After "Confirm the change", the page says that a saved change may not have been saved.**
- Input: open Ada's page, press Edit, type the age 9, and press Save and then "Confirm the change".
- Right answer: no warning. The change is saved, Ada is on notice, and Ann has been mailed.
- Seen: "This page has changed, and your text may not have been saved. You had typed: “9”". So the officer is told to doubt just those changes that give or take a ride.
- The same comes after setting Back Lane to 700 m, moving Hill School to Park, and adding a stretch that ends Ada's ride, where it stands beside "The stretch is on the map." The limits form doesn't do it.
- It also comes after a paste whose list changes during the look. Paste `Ada Bell, 6, Home, Park Middle`, press "Save them", set Back Lane to 950 m from elsewhere, and confirm twice. The warning quotes the paste, beside "0 added, 1 updated and 0 unchanged."

**2. A refused paste can name a good row, and not the bad one.** NOTES.md says that a refusal names the first bad row. Nothing is saved, but in a long list the officer is sent to the wrong place. Here → is a tab.

    "Di Fox→7→Home→Hill School
    Cy Dunn→7→Home→Hill School
    Robert "Bobby" Smith→7→Home→Hill School

- Right answer: row 1, whose quotation mark is never closed. Rows 2 and 3 are accepted without it.
- Seen: "Line 3 has a stray quotation mark or line break."
- With `Al Fox→99→Home→Hill School` and then Di's row, it names line 2, though row 1 is the first that's bad.
- With `Cy Dunn, 5, Park, Hill School` and then `Di Fox, 7, Home, Hill School→`, it says "Row 1: It needs a name, an age, a home corner and a school." Row 1 has all four.

### Gaps for the owner to decide
Each was tried, and could hurt someone. README.md or NOTES.md allows the first eight.
1. **A pasted child who has moved can lose the bus with no notice.** `Ada Bell, 7, Park, Hill School` adds a second Ada, who walks. Ann still sees only the first, who rides. When the office removes that one, nobody is mailed, and Ann sees no Ada at all. The officer was only told "1 added".
2. **Names that look alike are added twice.** That's so for `Sam O'Neil` and `Sam O’Neil`, `Işık Can` and `IŞIK CAN`, and a name with a zero-width space after it. Both records are then riders.
3. **A new child with a listed name and corner overwrites that pupil.** `Ben Bell, 15, Home, Park Middle` makes Ann's Ben 15, in one press. The office is never shown who was updated, unless a ride changes.
4. **The office can undo a ruling, more easily once the stretch is split.** Split Highway, add a corner Middle, and list Highway from Home to Middle and from Middle to Gate, at 500 m each. Both are accepted, and Ada is routed along them and put on notice. README.md's examples need another name or three pieces, and this needs neither. Unsplit, the name "Hwy" does it.
5. **Closing the road that a child walks tells nobody, if they still walk.** Make Ben 12 and close Highway. His walk goes from 1,000 m to 1,800 m, and Ann gets no mail.
6. **A late letter can give a last day that has passed.** Raise the younger limit to 2,000 m on March 1 with the relay down, and stop the server for 20 days. On March 21 Ann is mailed "Their bus ends after March 15, 2027", though Ada is untold and rides on.
7. **A ruling can end a ride that its case didn't show.** Rule Park Road unsafe for all, and close Back Lane. Park Road's case now lists nobody, so it can be ruled safe. Reopening Back Lane puts Ben on notice, which only the office is shown.
8. **The summer's two steps can send opposite letters.** With Ada aged 8, start the new year, and paste a list that has her as 8. Ann is mailed that the bus ends, and then that it doesn't.
9. **A paste is limited to 2 MB, which nothing says.** 20,000 rows with street names and two addresses each came to 2.8 MB, and got only "the request is too large". Two halves went in.
10. **A change to every pupil's ride can't always be undone while its letters wait.** With 40,000 riders who have two addresses each, raising the limit was saved, and putting it back at once was refused for memory. With 20,000, only the sixth such change in a row was refused.
11. **Two stray quotation marks can join two pasted rows.** `"Di Fox→7→Home→Hill School` and then `Ed Fox"→7→Home→Hill School` add one pupil, whose name holds both.

### What else was tried, and held
- The built server with a relay of the reviewer's own: about 40 odd pastes, four equal pastes at once, a kill in the middle of 2,000 letters, a relay that defers or refuses a third of the addresses, one address on 20,000 pupils, and no mail settings.
- A stranger, another parent and a committee member at the staff's calls, an address in another case, and a parent whose address is removed while their page is open.
- In scenes: a case, a year or a day that changes while its dialog is open, two officers on one record, lost replies, a case's table against the ruling's results, the bus list with a formula for a name, and a last day that ends as the clocks skip midnight.
- In Chromium, on 4,900 corners and 20,000 pupils: the main screens, a paste that changes 7,000 rides, and a ruling on a case of 10,000 pupils. None took over 3 seconds.

## 2027-01-09, of 87697df
This second review of the same code looked where the first didn't: accounts, what the letters say, upgrades, other browsers' settings and larger districts. It found one small bug. The first review's two haven't been fixed, and weren't tried again. Each case starts from the same town.

### Bug
**1. An address that was taken off a child's record is still mailed news of that child, if the notice is cancelled before the letter goes.**
- Input: remove Ben, and rule Highway safe at any age, so that Ada is on notice and Ann is told. Add a corner Far, 100 m from Home and 1,000 m from Gate. With the relay down, rule Highway unsafe under 12 again, which moves Ada's walk. Replace Ann's address on her record with bob@example.com, set the younger limit to 1,000 m, and bring the relay back.
- Right answer: no letter to Ann. NOTES.md says that a letter leaves out all its news of a child on notice, if their record loses its address before it has gone.
- Seen: Ann is mailed the ruling on Highway, with "a child of yours has a different route to walk". She also is if, in place of the new limit, the edit that replaces her address moves Ada to a corner with no road. If Ada stays on notice, Ann rightly gets nothing.

### Gaps for the owner to decide
Each was tried, and could hurt someone. They're in addition to the first review's.
1. **A ruling can leave a child on the very road that it calls unsafe.** While Highway is safe, add a corner Middle, and list Highway from Home to Middle and from Middle to Gate, at 500 m each. That's accepted with no advice to split. Ann challenges the whole, its case lists nobody, and it's ruled unsafe at every age. Ann is mailed that, with "a different route to walk", and Ada's new route is Highway and then Highway. It works the other way too: split a road in three, rule the middle unsafe, and the whole can be listed again under the same name. The first review's gap 4 starts from a stretch that's already unsafe, and these start from a safe one.
2. **A letter about two children can read as if a notice were cancelled.** With the relay down, set the younger limit to 1,800 m and then the older to 1,700 m. Ann reads that a child's bus ends, and "Since then … a child of yours now gets the bus". It's word for word the letter that she gets if the first change is undone. But here it's Ben who gains, and Ada's bus still stops, with the family counted as told.
3. **Nobody is shown that a letter was lost, unless it gave notice.** Have the relay answer 550 to the letter that says Highway is unsafe and Ada now rides. It's given up, and only the server's log says so. The letter that cancels a notice is also never sent if the relay is down for 80 hours, so the family's last word is that the bus ends.
4. **One parent can pass for another before the committee.** Eve, who has a child on the register, joins with the name "Ann Bell" and challenges Back Lane. The case shows that name alone, and People has two Ann Bells. So an admin can't tell which to disable, which is NOTES.md's remedy for abuse.
5. **Closing a road for a moment can cut a notice short.** Give Ada notice with a period of 90 days, and then set it to 7. Close Park Road and reopen it. Her last day moves from May 30 to March 8.
6. **An outright refusal can be listed as "letter waiting".** That's so for `554 5.7.1 Recipient address rejected`, and for most other 550 and 554 answers that were tried, though not `550 Relay not permitted`. NOTES.md says that a refused family is "not delivered in time", which is the office's cue to tell them itself.
7. **A very large district can be entered, and then not ruled on.** On 14,400 corners, a ruling took 5 seconds with 100 schools and 50,000 pupils, and 9 with 150 and 70,000. With 200 and 90,000 it was refused, with the advice to "ask for less at once". The pastes that led there gave no warning.
8. **People has no search or pages.** With 20,000 accounts it takes 13 seconds to open in Chromium, and 4 to show that one is disabled.
9. **Letters that the first release (26f955f) left waiting can arrive after newer ones.** In the sample district, upgrade with three waiting for Ann, and then take Ada's ride by a ruling. The notice came first, and the last letter said that her child now gets the bus. Those left by 3438b9a came in order.

### What else was tried, and held
- Accounts: 17 odd addresses on a record and at joining, among them look-alikes of another family's. Inviting an address twice or one that has joined, demoting or disabling an officer whose form is open, and Back after signing out.
- The server: nine settings of TZ, a second server on the same data, a journal that's cut short, altered or missing, and upgrading the data of two earlier releases, which then refuse to start on it. A notice still counted after the relay had been down or deferring for 70 hours.
- Scenes: a notice, a corner's name or a challenge that changes under an open dialog, Back from a dialog, a double press on a ruling, lost replies to a ruling, a split and a removal, an offline register, a stretch split three times, and random clicks as an admin, a member and a parent.
- Chromium: lengths such as "1,000" and "1.000" in four locales, a last day in far time zones, filters on odd school names, placing a corner, and whether twelve screens fit a phone's width. Nine screens stayed up on 50,000 pupils while the letters for 14,000 notices were going out.
- Backups weren't tried, since this machine's Stet lacks the tool that `stet deploy docker` needs.
