// What goes with a change by the office that could give a ride or take one away: a look at who it
// affects, notice, and letters.
import calls
import codec
import json { Json }
import sha256
import time { Date }
import server/backend { Tx, User }
import ../share/looking { look_first }
import ../share/outcomes { Outcome }
import ./access { is_staff, registered }
import ./letters
import ./news
import ./notices
import ./results { is_due_to, qualifies }
import ./shifts { Shift }
import ./state { State }

// A pupil who would start or stop qualifying.
pub data Affected { key id: Text, name: Text, is_on_notice: Bool, before: Outcome, after: Outcome }

// There's a last day just if someone would stop.
pub data Effects { pupils: List<Affected>, last_day: Date? }

Effects is Json

// The change has to bring back `fingerprint`, which is none if it affects nobody.
pub data Preview { effects: Effects, fingerprint: Text? }

// ## What the claims mean

// Whether they're on the register both before and after, and start or stop qualifying.
spec fn is_affected(before: State, after: State, id: Str) -> Bool {
  qualifies(before, id) is some(did) and qualifies(after, id) == not did
}

// Whether this names just those who are affected, with their results, and gives the right last day.
spec fn describes(effects: Effects, before: State, after: State, today: Date) -> Bool {
  (every id: Text {
    effects.pupils.any(it => it.id == id) == is_affected(before, after, id)
  })
    and (every it in effects.pupils {
      registered(after, it.id)?.name == it.name
        and is_due_to(before, it.id, it.before)
        and is_due_to(after, it.id, it.after)
    })
    and if effects.pupils.any(it => it.before.has_ride()) {
      effects.last_day == notices.last_day_from(before, today)
    } else {
      effects.last_day is none
    }
}

// Whether `shown` is the fingerprint of a true account of the change.
pub spec fn was_shown(before: State, after: State, today: Date, shown: Text?) -> Bool {
  any effects: Effects {
    describes(effects, before, after, today) and shown == fingerprint_of(effects)
  }
}

// ## Looking first

// Picks out those who start or stop qualifying.
pub fn affected(before: State, after: State, shifted: [Shift]) -> List<Shift> {
  proved require shifts.is_whole_list(before, after, shifted)
  claim every it in result {
    shifts.is_true(before, after, it) and (it.stops() or it.starts())
  }

  claim every id: Text {
    result.any(it => it.id == id) == is_affected(before, after, id)
  }

  shifted.filter(it => it.changes_ride())
}

pub fn preview_of(before: State, changed: [Shift], today: Date) -> Preview {
  claim result.fingerprint == fingerprint_of(result.effects)

  pupils = changed.map(it => Affected {
    id: it.id,
    name: it.pupil.name,
    is_on_notice: before.notices.has(it.id),
    before: it.before,
    after: it.after,
  })

  last_day = if changed.any(it => it.stops()) {
    some(notices.last_day_from(before, today))
  } else {
    none
  }

  effects = Effects { pupils, last_day }
  Preview { effects, fingerprint: fingerprint_of(effects) }
}

pub fn fingerprint_of(effects: Effects) -> Text? {
  claim (result is none) == effects.pupils.is_empty()

  if effects.pupils.is_empty() { none } else { codec.hex(sha256.sha256(json.encode(effects))) }
}

// ## Saving

// Call this once the records are edited, with the district as it was `before`. `shown` is the
// fingerprint of the preview that the officer confirmed, if any. `done` is for the letters, and
// follows the words "The transportation office has".
pub fn settle(
  before: State,
  edit db: State,
  edit tx: Tx,
  user: User,
  today: Date,
  shown: Text?,
  done: Str,
) {
  proved require identical(db.notices, before.notices) and db.notice_days == before.notice_days
  claim db.differs_only_in_notices(old db)
  claim if succeeds { was_shown(before, db, today, shown) }
  claim if succeeds {
    every id: Text { notices.follows_qualifying(before, db, id, tx.now, today) }
  }

  // The harm: a ride is given or taken without a look. And no other change needs one.
  claim if shown is none {
    succeeds == (is_staff(user) and every id: Text { not is_affected(before, db, id) })
  }

  shifted = shifts.between(before, db, user)
  changed = affected(before, db, shifted)
  due = preview_of(before, changed, today)
  prove describes(due.effects, before, db, today)
  if shown != due.fingerprint {
    fail calls.invalid(
      if shown is none {
        "This would give a ride or take one away. Look at who it affects first."
      } else {
        "Who this affects, or their last day, has changed since you looked. Look again."
      }
    ).with_code(look_first)
  }

  notices.follow(edit db, edit tx, changed, today)
  prove describes(due.effects, before, db, today)

  // A new route is only worth a letter if the old one can't be walked.
  mailed = shifted.filter(it => it.changes_ride() or it.is_cut_off)
  letters.announce_change(db, edit tx, done, news.of_children(mailed))
}
