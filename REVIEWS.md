# Reviews

## 2027-01-09, of 14e1b41
Two bugs were found, both in what the office is told. Nothing tried gave a wrong walk or ride, or showed a parent another family's child.

Each case starts from the town in src/town.tests, with Park Middle at Park. Highway is unsafe under 12, Ann's Ada (6) rides, and her Ben (10) walks 1,800 m.

### Bugs, worst first
**1. After "Confirm the change", the page says that a saved change may not have been saved.**
- Input: open Ada's page, press Edit, type the age 9, and press Save and then "Confirm the change".
- Right answer: no warning. The change is saved, Ada is on notice, and Ann has been mailed.
- Seen: "This page has changed, and your text may not have been saved. You had typed: “9”". So the officer is told to doubt just those changes that give or take a ride.
- The same comes after setting Back Lane to 700 m, moving Hill School to Park, and adding a stretch that ends Ada's ride, where it stands beside "The stretch is on the map." The limits form doesn't do it.
- It also comes after a paste whose list changes during the look. Paste `Ada Bell, 6, Home, Park Middle`, press "Save them", set Back Lane to 950 m from elsewhere, and confirm twice. The warning quotes the paste, beside "0 added, 1 updated and 0 unchanged."

**2. A refused paste can name a good row, and not the bad one.** NOTES.md says that a refusal names the first bad row. Nothing is saved, but in a long list the officer is sent to the wrong place. Here → is a tab.

    "Di Fox→7→Home→Hill School
    Cy Dunn→7→Home→Hill School
    Robert "Bobby" Smith→7→Home→Hill School

- Right answer: row 1, whose quotation mark is never closed. Rows 2 and 3 are accepted without it.
- Seen: "Line 3 has a stray quotation mark or line break."
- With `Al Fox→99→Home→Hill School` and then Di's row, it names line 2, though row 1 is the first that's bad.
- With `Cy Dunn, 5, Park, Hill School` and then `Di Fox, 7, Home, Hill School→`, it says "Row 1: It needs a name, an age, a home corner and a school." Row 1 has all four.

### Gaps for the owner to decide
Each was tried, and could hurt someone. README.md or NOTES.md allows the first eight.
1. **A pasted child who has moved can lose the bus with no notice.** `Ada Bell, 7, Park, Hill School` adds a second Ada, who walks. Ann still sees only the first, who rides. When the office removes that one, nobody is mailed, and Ann sees no Ada at all. The officer was only told "1 added".
2. **Names that look alike are added twice.** That's so for `Sam O'Neil` and `Sam O’Neil`, `Işık Can` and `IŞIK CAN`, and a name with a zero-width space after it. Both records are then riders.
3. **A new child with a listed name and corner overwrites that pupil.** `Ben Bell, 15, Home, Park Middle` makes Ann's Ben 15, in one press. The office is never shown who was updated, unless a ride changes.
4. **The office can undo a ruling, more easily once the stretch is split.** Split Highway, add a corner Middle, and list Highway from Home to Middle and from Middle to Gate, at 500 m each. Both are accepted, and Ada is routed along them and put on notice. README.md's examples need another name or three pieces, and this needs neither. Unsplit, the name "Hwy" does it.
5. **Closing the road that a child walks tells nobody, if they still walk.** Make Ben 12 and close Highway. His walk goes from 1,000 m to 1,800 m, and Ann gets no mail.
6. **A late letter can give a last day that has passed.** Raise the younger limit to 2,000 m on March 1 with the relay down, and stop the server for 20 days. On March 21 Ann is mailed "Their bus ends after March 15, 2027", though Ada is untold and rides on.
7. **A ruling can end a ride that its case didn't show.** Rule Park Road unsafe for all, and close Back Lane. Park Road's case now lists nobody, so it can be ruled safe. Reopening Back Lane puts Ben on notice, which only the office is shown.
8. **The summer's two steps can send opposite letters.** With Ada aged 8, start the new year, and paste a list that has her as 8. Ann is mailed that the bus ends, and then that it doesn't.
9. **A paste is limited to 2 MB, which nothing says.** 20,000 rows with street names and two addresses each came to 2.8 MB, and got only "the request is too large". Two halves went in.
10. **A change to every pupil's ride can't always be undone while its letters wait.** With 40,000 riders who have two addresses each, raising the limit was saved, and putting it back at once was refused for memory. With 20,000, only the sixth such change in a row was refused.
11. **Two stray quotation marks can join two pasted rows.** `"Di Fox→7→Home→Hill School` and then `Ed Fox"→7→Home→Hill School` add one pupil, whose name holds both.

### What else was tried, and held
- The built server with a relay of the reviewer's own: about 40 odd pastes, four equal pastes at once, a kill in the middle of 2,000 letters, a relay that defers or refuses a third of the addresses, one address on 20,000 pupils, and no mail settings.
- A stranger, another parent and a committee member at the staff's calls, an address in another case, and a parent whose address is removed while their page is open.
- In scenes: a case, a year or a day that changes while its dialog is open, two officers on one record, lost replies, a case's table against the ruling's results, the bus list with a formula for a name, and a last day that ends as the clocks skip midnight.
- In Chromium, on 4,900 corners and 20,000 pupils: the main screens, a paste that changes 7,000 rides, and a ruling on a case of 10,000 pupils. None took over 3 seconds.
