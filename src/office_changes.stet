// What goes with a change by the office that could give a ride or take one away: a look at who it
// affects, notice, and letters.
import calls
import codec
import json { Json }
import sha256
import time { Date }
import server/backend { Tx, User }
import ../share/looking { look_first }
import ../share/outcomes { Outcome }
import ./letters
import ./news
import ./notices
import ./shifts { Shift }
import ./state { State }

// A pupil who would start or stop qualifying.
pub data Affected { key id: Text, name: Text, is_on_notice: Bool, before: Outcome, after: Outcome }

// There's a last day just if someone would stop.
pub data Effects { pupils: List<Affected>, last_day: Date? }

Effects is Json

// The change has to bring back `fingerprint`, which is none if it affects nobody.
pub data Preview { effects: Effects, fingerprint: Text? }

pub fn affected(before: State, after: State, user: User) -> List<Shift> {
  shifts.between(before, after, user).filter(it => it.stops() or it.starts())
}

pub fn preview_of(before: State, changed: [Shift], today: Date) -> Preview {
  pupils = changed.map(it => Affected {
    id: it.id,
    name: it.pupil.name,
    is_on_notice: before.notices.has(it.id),
    before: it.before,
    after: it.after,
  })

  last_day = if changed.any(it => it.stops()) {
    some(notices.last_day_from(before, today))
  } else {
    none
  }

  effects = Effects { pupils, last_day }
  Preview { effects, fingerprint: fingerprint_of(effects) }
}

fn fingerprint_of(effects: Effects) -> Text? {
  if effects.pupils.is_empty() { none } else { codec.hex(sha256.sha256(json.encode(effects))) }
}

// Call this once the records are edited, with the district as it was `before`. `shown` is the
// fingerprint of the preview that the officer confirmed, if any. `done` is for the letters, and
// follows the words "The transportation office has".
pub fn settle(
  before: State,
  edit db: State,
  edit tx: Tx,
  user: User,
  today: Date,
  shown: Text?,
  done: Str,
) {
  changed = affected(before, db, user)
  if shown != preview_of(before, changed, today).fingerprint {
    fail calls.invalid(
      if shown is none {
        "This would give a ride or take one away. Look at who it affects first."
      } else {
        "Who this affects, or their last day, has changed since you looked. Look again."
      }
    ).with_code(look_first)
  }

  notices.follow(edit db, edit tx, changed, today)
  letters.announce_change(db, edit tx, done, news.of_children(changed))
}
