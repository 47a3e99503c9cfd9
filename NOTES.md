# Notes

## Rules that always hold
Who may see and do what:

| | Parent | Committee member | Officer | Admin |
|-|-|-|-|-|
| See the roads, the limits and every ruling | yes | yes | yes | yes |
| See a pupil's route and result | their own children's | all | all | all |
| See a challenge | their own | all | all | all |
| Challenge a stretch | if they have a child on the register | the same | the same | the same |
| Rule on a stretch | no | yes | no | no |
| Change the roads, schools, limits and pupils, and see parents' addresses | no | no | yes | yes |
| Set the period of notice, see the list of notices, and record telling a family | no | no | yes | yes |
| Invite people, give roles and disable accounts | no | no | no | yes |

Walks and rides:
- A child's walk is the shortest from their home corner to their school that uses no stretch that's closed, or ruled unsafe for their age.
- A child qualifies for a ride just when they have no such walk, or it's longer than the limit for their age. A walk of exactly the limit isn't.
- A child gets the bus just when they qualify, or are on notice.
- No child on the register loses the bus until their family has been told, and the last day has passed. A running notice's last day never moves earlier.

Rulings:
- Only a committee member's ruling changes who may walk a stretch. It applies to every pupil, whether or not their parent challenged it.
- Nobody rules without having been shown who would gain or lose a ride as things now stand, or while their own challenge to the stretch is waiting.
- No ruling lets more ages walk a stretch while it's closed.
- A ruling is never edited or erased. A later one replaces it, and both stay on record.
- A stretch that has been challenged or ruled on only leaves the map by being split. One that has been ruled on is never listed twice, and none is moved to other corners.

The office's changes:
- No change makes a listed pupil start or stop qualifying unless the officer was shown that pupil.
- Splitting a stretch changes nobody's ride or length of walk, and lets no age walk a part of it that they couldn't walk before.
- A paste is saved whole, or else is refused with its first bad row named. Pasting the same rows again changes nothing.
- Pasting never changes a listed pupil's name, home or addresses, or the record of a pupil who has no row.

Families:
- An account is only ever matched to pupils by the address that it has shown is its own.
- A parent learns nothing of another family's children, notices or challenges.
- Nobody challenges in someone else's name, and only its author withdraws a challenge.
- A family is told every kind of news that a ruling has for it, and none that it hasn't.
- A letter has news only of children whose records have its address as it goes.
- A family that's mailed of a ride gained is told if a child of theirs is still on notice.

## Other rules
The district:
- There's one limit for younger children and one for older. A new district starts with 1,600 m under age 9, and 3,200 m from then on.
- Lengths are whole meters, and ages run from 3 to 21. An age doesn't change on a birthday. The office adds a year to everyone when a school year starts, which it can't while a pupil is 21.
- A pupil's record only takes addresses in plain ASCII, so a parent whose domain has an accent has to join with its xn-- form.
- A stretch is walked both ways, and is safe for every age until it's ruled on.
- A new stretch is refused, with the advice to split, if it and one listed stretch would join the two ends of a stretch that's ruled unsafe for some age, and all three have the same road name. Closed stretches count too. Case and the kind or number of spaces are ignored, but "High Way" isn't "Highway".
- A stretch that was ruled on and then split can't be listed again, between the same corners under the same road name. Another road may join those corners.

Splits:
- The office gives a new corner's name and its distance from one end, and the corner is drawn that far along. Two stretches of at least 1 m take the whole's place, with its road name, its rulings and any closure. From then on, each stands by itself.
- The whole's rulings are read from either half, and each half's case lists the challenges that they answered. A parent still reads their answer, beside the stretches that now stand in its place.
- A split is refused while a challenge waits on the stretch. A ruling or a challenge that was meant for the whole is refused afterward.
- A split sends no mail, though it can move a child between two walks that are equally short.

Challenges and cases:
- A parent may challenge any stretch, even one that isn't on their child's route, unless it's already unsafe at every age, or has a ruling that their screen hadn't shown yet.
- They have one challenge waiting on a stretch at a time. They can withdraw it until the next ruling, which answers all that are waiting, and can challenge again afterward.
- A new or withdrawn challenge holds up a ruling until the member has read the case again. An admin can disable the account of a parent who abuses that.
- A member may rule on a stretch that nobody has challenged, once they've withdrawn their own challenge, and when their own child is affected.
- A case lists the pupils whose ride or length of walk depends on the stretch. A child who has another route of the same length isn't listed, and a ruling only moves them from one to the other if one of those uses its stretch.
- A case shows only today's map and ages. So a stretch may be eased while another on the same walk is closed, and a ride is then only lost when the office reopens that.
- The case for a closed stretch says that the office has to reopen it before it's eased. A ruling that's the same or stricter is accepted.

The office's look:
- The officer is shown each pupil who would start or stop qualifying, their results before and after, and the last day if anyone stops. If any of that has changed by the time they confirm, it's refused and shown again, even if nobody is left on it. Any other change is saved in one press.
- Cancelling leaves what was typed in its form, and no change that was saved is reported as perhaps unsaved.

Notice:
- A child who stops qualifying, by any change and however briefly they had qualified, gets a new notice. Its last day is the day of the change plus the period, in the server's time zone. Qualifying again cancels it, and removing the pupil ends it.
- The office sets the period, from 7 to 90 days. It starts at 14, and a new one moves no running notice.
- A family is told once the relay accepts the notice for either address, within 72 hours of its being given. A letter that goes later still gives its day, but doesn't count. No last day is shown until the family is told.
- The office can record that it told an untold family, having seen the last day that results. That's the day of recording plus the period, if that's later. It sends no mail, but a letter that's still waiting gives the new day.
- Adding, removing or replacing a parent's address gives a running notice afresh, to every address that's then on the record, with the later of the two last days. The family is untold again. Swapping the two addresses isn't a change.
- A child rides through the last day, and then walks, with no further mail. The server ends the notice at midnight, or as it next starts, and the child rides on for as long as that can't be saved.
- The list of notices has the untold first, by name, and then goes by last day and by name. A family is "not delivered in time" once the relay has refused every address, or the 72 hours are up.
- The register, the totals and the bus list count a child on notice as a rider, and the queue of appeals doesn't count them as walking. A case and the new year's forecast go by who qualifies.

Letters:
- A ruling or an office change is mailed once to each address that has news. The letter says what was ruled or what kind of change it was, and a paste is worded as an edit of one record. It names no child. Adding or removing a pupil sends nothing.
- It gives each kind of news once, in this order: a ride lost or a fresh notice, with its last day, a ride gained, a new route, and an answered challenge. A notice that's cancelled by qualifying is a ride gained.
- A new route is news, even if it's equally long, for a child who qualifies neither before nor after. It's mailed after a ruling, and after the office closes or removes a stretch that the child walked, but after no other change.
- If an address's last letter hasn't gone yet, later news is added to its end. News may come twice if the server stops, or there's another change, while it's being sent.
- The subject is "A ruling on a walk to school" if the latest change was a ruling. Otherwise it's "A change to a ride to school", or "A change to a walk to school" if the letter goes with no news of a ride.
- The reminder of a notice comes once, after all the news: "A child of yours is still on notice, and their bus is still due to end." It gives no date, doesn't count as telling the family, and is only in a letter with a ride gained.
- An answer to a challenge stays in a waiting letter whose children have left its address, and a letter with nothing left isn't sent. One that a release from before notices left waiting doesn't say which child it's about, so it goes as it was written.
- A letter is given up after three days, or at once if the relay refuses it.

Pasting:
- Each line is one row, so a cell can't hold a line break, and a quotation mark that opens a cell has to be closed on that line. The first row that isn't blank decides what separates the cells of every row: tabs if it has one, and otherwise commas.
- Matching a row to a pupil ignores case and spacing. In a pupil's name, a no-break space or any other kind counts as a space, but in a corner's or a school's it doesn't.
- A listed pupil's row may leave the addresses blank, or give any that are on the record, in any order or case. Any other address is refused, with the advice to edit the record.
- A row that matches two or more listed pupils is refused. So is a second row for the same pupil, whether they're listed or new, and so is a paste with no pupil's row at all.
- A refusal of a row says that nothing was saved, and numbers it as the spreadsheet does, counting blank ones. Otherwise the officer is told how many pupils were added, updated and unchanged, even if nobody changed.
