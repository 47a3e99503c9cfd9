# Notes

## Open questions
None.

## Rules that always hold
Who may see and do what:

| | Parent | Committee member | Officer | Admin |
|-|-|-|-|-|
| See the roads, the limits and every ruling | yes | yes | yes | yes |
| See a pupil's route and result | their own children's | all | all | all |
| See a challenge | their own | all | all | all |
| Challenge a stretch | if they have a child on the register | the same | the same | the same |
| Rule on a stretch | no | yes | no | no |
| Change the roads, schools, limits and pupils, and see parents' addresses | no | no | yes | yes |
| Set the period of notice, see the list of notices, and record telling a family | no | no | yes | yes |
| Invite people, give roles and disable accounts | no | no | no | yes |

Walks and rides:
- A child's walk never uses a stretch that's ruled unsafe for their age, or one that's closed.
- A child's walk is the shortest safe one from their home corner to their school.
- A child with no safe walk always qualifies for a ride.
- Any other child qualifies for a ride just when their walk is longer than the limit for their age. A walk of exactly the limit doesn't.
- A child gets the bus just when they qualify, or are on notice.
- A ruling applies to every pupil, whether or not their parent challenged the stretch.

Notice:
- No child on the register loses the bus until their family has been told, and the last day has passed.
- No office change makes a listed pupil start or stop qualifying unless the officer was shown that pupil.
- A running notice's last day never moves earlier.

Pasting:
- A paste is saved whole or not at all.
- Pasting never changes a listed pupil's name, home or addresses, or the record of a pupil who has no row.
- Pasting the same rows again changes nothing.
- A refused paste names its first bad row.

Rulings:
- Only a committee member's ruling changes who may walk a stretch.
- Nobody rules without having been shown who would gain or lose a ride. If that has changed since, the ruling is refused.
- No ruling lets more ages walk a stretch while it's closed.
- A ruling is never edited or erased. A later one replaces it, and both stay on record.
- A stretch that has been ruled on can't be removed, moved to other corners or listed twice. It only leaves the map by being split.
- Splitting a stretch changes nobody's ride or length of walk, and lets no age walk a part of it that they couldn't walk before.
- Nobody rules on a stretch while their own challenge to it is waiting.

Families:
- A parent sees only their own children's routes and results, and can't tell who else has challenged a stretch.
- A parent learns nothing of another family's notice.
- A family is told every kind of news that a ruling has for it, and none that it hasn't.
- A family that's mailed of a ride gained is told if a child of theirs is still on notice.
- A letter has news only of children whose records have its address as it goes.
- An account is only ever matched to pupils by the address that it has shown is its own.
- Nobody challenges in someone else's name, and only its author withdraws a challenge.

## Other rules
- A pupil's parents are whoever signs in with an email address that the officer put on the pupil's record. A record only takes plain ASCII, so someone whose domain has an accent has to join with its xn-- form.
- A stretch is walked both ways, and only one stretch joins any two corners.
- A stretch is safe for every age until it's ruled on.
- An officer or an admin splits a stretch by giving a new corner's name and its distance from one end. The corner is drawn that far along it. Two stretches take its place, with its road name, and lengths of at least 1 m that add up to its own.
- Both halves keep its ruling, count as ruled on if it did, and are closed if it was. From then on, each is challenged, ruled on, closed or split by itself.
- A split stretch's rulings are read from either half, and each half's case lists the challenges that they answered. A parent still reads their answer, beside the stretches that now stand in its place.
- A split sends no mail, though it can move a child between two walks that are equally short.
- A split is refused while a challenge waits on the stretch. A ruling or a challenge that was meant for the whole is refused afterward.
- A new stretch is refused, with the advice to split, if it and one listed stretch would join the two ends of a stretch that's ruled unsafe for some age, and all three have the same road name. Closed stretches count too. Case and the kind or number of spaces are ignored, but "High Way" isn't "Highway".
- A stretch that was ruled on and then split can't be listed again, between the same corners under the same road name. Another road may join those corners.
- Where two walks are equally short, a ruling only moves a child from one to the other if one of them uses its stretch.
- A parent may challenge any stretch, even one that isn't on their child's route, unless it's already ruled unsafe at every age. They have one challenge waiting on it at a time. A challenge is refused if the stretch has a ruling that their screen hadn't shown yet.
- The next ruling on a stretch answers every challenge that's waiting on it. A parent can withdraw theirs until then, and can challenge again afterward.
- A new or withdrawn challenge holds up a ruling until the member has read the case again, so that none is answered unread. An admin deals with a parent who abuses that, and can disable their account.
- A member stands aside only while a challenge of their own is waiting on the stretch. They may rule once they've withdrawn it, and when their own child is affected.
- A stretch that has been challenged or ruled on can be closed or split, but not removed.
- The case for a closed stretch says that the office has to reopen it before it's eased. A ruling on it that's the same or stricter is accepted.
- A ruling is mailed, once to each address, to those who challenged and to the parents of each child who gains a ride, loses one or has a new route to walk. The letter gives each kind of news that applies, once, in this order: a ride lost, a ride gained, a new route, an answered challenge. It names no child.
- If an address's last letter hasn't gone yet, later news is added to its end, so a family reads the rulings in order. News may come twice if the server stops, or there's another ruling, while it's being sent.
- The office's changes are mailed in the same way, for rides lost and gained. The letter says what kind of change it was. Adding or removing a pupil sends nothing.
- When the office closes or removes a stretch, the parents of each child whose walk used it, and who qualifies neither before nor after, hear of the different route, even if it's equally long. That needs no look, and no other office change mails a new route. An office letter with no news of a ride has the subject "A change to a walk to school".
- Any letter about a lost ride gives the last day. A notice that's cancelled by qualifying is a ride gained.
- If a letter tells of a ride gained, and as it goes any child with that address is on notice, it says once, after all of its news: "A child of yours is still on notice, and their bus is still due to end." That gives no date, doesn't count as telling the family, and is in no other letter.
- A letter is given up after three days, or at once if the relay refuses it.
- A child who stops qualifying, by any change and however briefly they had qualified, keeps the bus on notice. The last day is the day of the change plus the period, in the server's time zone. They ride through that day, and then walk, with no further mail. The server ends the notice at midnight, or as it next starts, and the child rides on for as long as that can't be saved.
- The office sets the period, from 7 to 90 days. It starts at 14. A new period moves no running notice.
- Qualifying again cancels a notice, and a later loss starts a new one. Removing the pupil ends it.
- Adding, removing or replacing a parent's address gives a running notice afresh, to every address that's then on the record, with the later of the two last days. The family is untold again. Swapping the two addresses isn't a change.
- A family is told once the relay accepts the notice for either address, within three days (72 hours) of its being given. Until then the child rides on, and no last day is shown. A letter that goes later than that still gives its day, but doesn't count.
- An officer or an admin can record that they told an untold family, having seen the last day that results. That's the day of recording plus the period, if that's later. It sends no mail, but a letter that's still waiting gives the new day.
- As a letter goes, it leaves out all news of any child whose record no longer has its address, or who has been removed. An answer to a challenge stays, and a letter with nothing left isn't sent. A letter that was left waiting by a release from before notices doesn't say which child it's about, so it goes as it was written.
- The list of notices has the untold first, by name, since they show no last day. The rest go by last day, and then by name. A family is "not delivered in time" once the relay has refused every address, or the three days are up.
- Before an office change makes a listed pupil start or stop qualifying, the officer is shown those pupils, their results before and after, and the last day if anyone stops. If any of that has changed by the time they confirm, it's refused and shown again, even if nobody is left on it. Cancelling leaves what was typed in its form, and no change that was saved is reported as perhaps unsaved.
- The register, the totals and the bus list count a child on notice as a rider, and the queue of appeals doesn't count them as walking. A case and the new year's forecast go by who qualifies.
- A stretch may be eased while another on the same walk is closed. Its case shows only today's map, and reopening the other shows who loses a ride, and gives notice.
- A case lists the pupils whose ride or length of walk depends on the stretch. A child who has another route of the same length isn't listed, though their parents are mailed if the route moves.
- A pasted row with the same name and home corner as a listed pupil gives that pupil its age and school, and any other row adds a pupil. Case and spacing are ignored. In a pupil's name, a no-break space or any other kind counts as a space, but in a corner's or a school's it doesn't.
- A listed pupil's row may leave the addresses blank, or give any that are on the record, in any order or case. Any other address is refused, with the advice to edit the record.
- A row that matches two or more listed pupils is refused. So is a second row for the same pupil, whether they're listed or new.
- A refusal says that nothing was saved. Rows are numbered as in the spreadsheet, blank ones included.
- The officer is told how many of a paste's pupils were added, updated and unchanged. A paste that changes nobody is accepted, but one with no pupil's row at all is refused.
- A paste that makes a listed pupil start or stop qualifying is shown first, gives notice and is mailed, like any other office change. Its letter is worded as for an edit of one record. Any other paste is saved in one press, and sends nothing.
- There's one limit for younger children and one for older. A new district starts with 1,600 m under age 9, and 3,200 m from then on.
- A pupil's age is the number that the office enters, and doesn't change on a birthday. The office adds a year to everyone when a school year starts.
- Lengths are whole meters, and ages run from 3 to 21. A new year can't start while a pupil is 21.
- The committee may rule on a stretch that nobody has challenged, as when a sidewalk has been built.
