// Saving a change by the office that could give a ride or take one away, with all that goes with
// it: a look at who it affects, notice, and letters. proposals.stet lists those changes.
import calls
import codec
import json { Json }
import sha256
import time { Date }
import server/backend { ServerZone, Tx, User }
import ../share/looking { look_first }
import ../share/outcomes { Outcome }
import ./access { is_staff, registered }
import ./letters
import ./news { Readdressed }
import ./notices { day_of }
import ./proposals { Proposal }
import ./results { is_due_to, qualifies }
import ./shifts { Shift }
import ./state { State }

// A pupil who would start or stop qualifying.
pub data Affected { key id: Text, name: Text, is_on_notice: Bool, before: Outcome, after: Outcome }

// There's a last day just if someone would stop.
pub data Effects { pupils: List<Affected>, last_day: Date? }

Effects is Json

// The change has to bring back `fingerprint`, which is none if it affects nobody.
pub data Preview { effects: Effects, fingerprint: Text? }

// ## What the claims mean

// Whether they're on the register both before and after, and start or stop qualifying.
spec fn is_affected(before: State, after: State, id: Str) -> Bool {
  qualifies(before, id) is some(did) and qualifies(after, id) == not did
}

// Whether this names just those who are affected, with their results, and gives the right last day.
spec fn describes(effects: Effects, before: State, after: State, today: Date) -> Bool {
  (every id: Text {
    effects.pupils.any(it => it.id == id) == is_affected(before, after, id)
  })
    and (every it in effects.pupils {
      registered(after, it.id)?.name == it.name
        and is_due_to(before, it.id, it.before)
        and is_due_to(after, it.id, it.after)
    })
    and if effects.pupils.any(it => it.before.qualifies()) {
      effects.last_day == notices.last_day_from(before, today)
    } else {
      effects.last_day is none
    }
}

// Whether `shown` is the fingerprint of a true account of the change.
pub spec fn was_shown(before: State, after: State, today: Date, shown: Text?) -> Bool {
  any effects: Effects {
    describes(effects, before, after, today) and shown == fingerprint_of(effects)
  }
}

// What the store's rules need to know of an edit of a school or a pupil. Their proof doesn't follow
// code as long as those mutations, and goes by their claims.
pub spec fn keeps_roads_and_buses(
  before: State,
  after: State,
  user: User,
  now: Moment,
  today: Date,
) -> Bool {
  access.has_power(user, :keep_records)
    and identical(after.stretches, before.stretches)
    and every id: Text {
      notices.follows_qualifying(before, after, id, now, today)
        or notices.is_fresh(before, after, id, now, today)
    }
}

// Whether the change was to this pupil's record, and gave them other addresses during a notice.
spec fn is_owed_fresh_notice(before: State, after: State, made: Proposal, id: Str) -> Bool {
  made is :edit_pupil(edited, _)
    and edited == id
    and before.notices.has(id)
    and after.notices.has(id)
    and has_new_address(before, after, id)
}

pub spec fn has_new_address(before: State, after: State, id: Str) -> Bool {
  (registered(before, id), registered(after, id)) is (some(was), some(now))
    and any address: Text { was.parents.has(address) != now.parents.has(address) }
}

// ## Looking first

// `affected` has those of `shifted` who start or stop qualifying, and `preview` shows them.
pub data Comparison { shifted: List<Shift>, affected: List<Shift>, preview: Preview }

// Both a preview and a save go by this, so the officer is shown just what will be checked.
pub fn compare(before: State, after: State, user: User, today: Date) -> Comparison {
  claim succeeds == is_staff(user)
  claim if succeeds { describes(result.preview.effects, before, after, today) }

  shifted = shifts.between(before, after, user)
  affected = affected_among(before, after, shifted)
  Comparison { shifted, affected, preview: preview_of(before, affected, today) }
}

fn affected_among(before: State, after: State, shifted: [Shift]) -> List<Shift> {
  proved require shifts.is_whole_list(before, after, shifted)
  claim every it in result {
    shifts.is_true(before, after, it) and (it.stops() or it.starts())
  }

  claim every id: Text {
    result.any(it => it.id == id) == is_affected(before, after, id)
  }

  shifted.filter(it => it.changes_ride())
}

fn preview_of(before: State, changed: [Shift], today: Date) -> Preview {
  claim result.fingerprint == fingerprint_of(result.effects)

  pupils = changed.map(it => Affected {
    id: it.id,
    name: it.pupil.name,
    is_on_notice: before.notices.has(it.id),
    before: it.before,
    after: it.after,
  })

  last_day = if changed.any(it => it.stops()) {
    some(notices.last_day_from(before, today))
  } else {
    none
  }

  effects = Effects { pupils, last_day }
  Preview { effects, fingerprint: fingerprint_of(effects) }
}

pub fn fingerprint_of(effects: Effects) -> Text? {
  claim (result is none) == effects.pupils.is_empty()

  if effects.pupils.is_empty() { none } else { codec.hex(sha256.sha256(json.encode(effects))) }
}

// ## Saving

// Applies the change, and settles it. `shown` is the fingerprint of the preview that the officer
// confirmed, if any.
pub fn make(
  edit db: State,
  edit tx: Tx,
  user: User,
  zone: ServerZone,
  proposal: Proposal,
  shown: Text?,
) {
  before = copy db
  proposals.apply(edit db, user, proposal)
  settle(before, edit db, edit tx, user, zone, proposal, shown)
}

// Call this once `made` has been applied to the district as it was `before`. Only a paste doesn't
// come by `make`, since it also adds pupils and counts them.
pub fn settle(
  before: State,
  edit db: State,
  edit tx: Tx,
  user: User,
  zone: ServerZone,
  made: Proposal,
  shown: Text?,
) {
  proved require identical(db.notices, before.notices) and db.notice_days == before.notice_days
  claim db.differs_only_in_notices(old db)
  claim if succeeds { was_shown(before, db, day_of(tx.now, zone), shown) }
  claim if succeeds {
    every id: Text {
      if is_owed_fresh_notice(before, db, made, id) {
        notices.is_fresh(before, db, id, tx.now, day_of(tx.now, zone))
      } else {
        notices.follows_qualifying(before, db, id, tx.now, day_of(tx.now, zone))
      }
    }
  }

  // The harm: a ride is given or taken without a look. And no other change needs one.
  claim if shown is none {
    succeeds == (is_staff(user) and every id: Text { not is_affected(before, db, id) })
  }

  today = day_of(tx.now, zone)
  Comparison { shifted, affected, preview } = compare(before, db, user, today)
  if shown != preview.fingerprint {
    fail calls.invalid(
      if shown is none {
        "This would give a ride or take one away. Look at who it affects first."
      } else {
        "Who this affects, or their last day, has changed since you looked. Look again."
      }
    ).with_code(look_first)
  }

  notices.follow(edit db, edit tx, affected, today)
  readdressed = readdressed_on_notice(before, db, user, made)
  if readdressed is some(Readdressed { id, parents }) {
    notices.give(edit db, id, parents, tx.new_id(), tx.now, today)
  }

  prove describes(preview.effects, before, db, today)
  letters.announce_change(before, db, edit tx, made, news.of_change(shifted, readdressed))
}

// Whoever was told of this pupil's notice may not be their family now. Only an edit of one record
// can change an address, so the other notices aren't gone through.
fn readdressed_on_notice(before: State, after: State, user: User, made: Proposal) -> Readdressed? {
  :edit_pupil(id, _) = made else return none
  if not (before.notices.has(id) and after.notices.has(id)) { return none }
  (was, now) = (
    access.pupil(before, user, id).parents,
    access.pupil(after, user, id).parents,
  ) catch _ {
    panic("a notice is for a pupil on the register, whom staff can read")
  }

  if was.all(it => now.has(it)) and now.all(it => was.has(it)) { return none }
  Readdressed { id, parents: now }
}
