// What follows from a change by the office that could give a ride or take one away.
import time { Date }
import server/backend { Tx, User }
import ./letters
import ./news
import ./notices
import ./shifts
import ./state { State }

// Call this once the records are edited, with the district as it was `before`. `done` is for the
// letters, and follows the words "The transportation office has".
pub fn settle(before: State, edit db: State, edit tx: Tx, user: User, today: Date, done: Str) {
  changed = shifts.between(before, db, user).filter(it => it.stops() or it.starts())
  notices.follow(edit db, edit tx, changed, today)
  letters.announce_change(db, edit tx, done, news.of_children(changed))
}
