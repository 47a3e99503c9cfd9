// The notice that a family gets before their child's bus stops.
import calls { Edit }
import logging
import time { Date }
import server/backend { ServerZone, Tx, User }
import server/jobs
import server/rules
import ../share/measures { NoticeDays }
import ../share/outcomes { OnNotice }
import ./access
import ./results { qualifies }
import ./rows { Notice, Telling }
import ./shifts { Shift }
import ./state { database, State }

// ## Days

pub fn day_of(now: Moment, zone: ServerZone) -> Date { zone.to_local(now).date }

// The last day of a notice that's given today.
pub fn last_day_from(db: State, today: Date) -> Date {
  claim result.day_number() == today.day_number() + db.notice_days

  today.plus_days(db.notice_days) else panic("the clock is past the year 9999")
}

// A notice that's given again, or told in person, never gets an earlier last day.
pub fn extended(db: State, last_day: Date, today: Date) -> Date {
  claim result >= last_day and result >= last_day_from(db, today)
  claim result == last_day or result == last_day_from(db, today)

  from_today = last_day_from(db, today)
  if last_day > from_today { last_day } else { from_today }
}

export query period(user: User, db: State) -> NoticeDays {
  access.permit(user, :keep_records)
  db.notice_days
}

export mutation set_period(user: User, edit db: State, change: Edit<NoticeDays>) -> NoticeDays {
  access.permit(user, :keep_records)
  db.notice_days = change.over(db.notice_days)
  db.notice_days
}

// ## Who is on notice

// As much of a pupil's notice as goes with their result.
pub fn shown_for(db: State, id: Str) -> OnNotice? {
  claim (result is none) == (db.notices.row(id) is none)
  claim if db.notices.row(id) is some(it) {
    if it.telling is :untold(_) {
      result?.last_day is none
    } else {
      result?.last_day == it.last_day
    }
  }

  notice = try db.notices.get(id)
  OnNotice { last_day: if notice.is_told() { notice.last_day } else { none } }
}

// ## Giving notice

// Whether the notice is a new one, which no letter has told of yet, and runs for a whole period.
pub spec fn is_fresh(before: State, after: State, id: Str, now: Moment, today: Date) -> Bool {
  after.notices.row(id) is some(notice)
    and notice.given_at == now
    and not notice.is_told()
    and notice.last_day == extended(before, before.notices.row(id)?.last_day else today, today)
    and if before.notices.row(id) is some(was) { notice.last_day >= was.last_day }
}

// Whether a change has had just its due effect on this pupil's notice.
pub spec fn follows_qualifying(
  before: State,
  after: State,
  id: Str,
  now: Moment,
  today: Date,
) -> Bool {
  match (qualifies(before, id), qualifies(after, id)) {
    (some(true), some(false)) => is_fresh(before, after, id, now, today)
    (some(false), some(true)) => after.notices.row(id) is none
    else => after.notices.row(id) == before.notices.row(id)
  }
}

// Gives notice to those who stop qualifying, and cancels it for those who start.
pub fn follow(edit db: State, edit tx: Tx, shifts: [Shift], today: Date) {
  proved require every one in shifts {
    every other in shifts { not (one.id == other.id and one.stops() and other.starts()) }
  }

  claim db.differs_only_in_notices(old db)
  claim every id: Text { has_followed(old db, db, shifts, id, tx.now, today) }

  notice_id = tx.new_id()
  for done, shift in shifts {
    invariant db.differs_only_in_notices(old db)
    invariant every id: Text { has_followed(old db, db, shifts[..done], id, tx.now, today) }

    if shift.stops() {
      give(edit db, shift.id, shift.pupil.parents, notice_id, tx.now, today)
    }

    if shift.starts() { db.notices.remove(shift.id) }
  }
}

spec fn has_followed(
  before: State,
  after: State,
  shifts: [Shift],
  id: Str,
  now: Moment,
  today: Date,
) -> Bool {
  if shifts.any(it => it.id == id and it.stops()) {
    is_fresh(before, after, id, now, today)
  } else if shifts.any(it => it.id == id and it.starts()) {
    after.notices.row(id) is none
  } else {
    after.notices.row(id) == before.notices.row(id)
  }
}

pub fn give(edit db: State, id: Str, parents: [Text], notice_id: Str, now: Moment, today: Date) {
  last_day = extended(db, db.notices.get(id)?.last_day else today, today)
  db.notices.put(id, Notice { id: notice_id, given_at: now, last_day, telling: :untold(parents) })
}

// ## Telling the family

// A letter that goes later than this would leave the family too little of their notice.
pub fn is_too_late_to_mail(notice: Notice, now: Moment) -> Bool { now > notice.given_at + 72h }

// Records that the relay has accepted or refused a letter. `carried` has the pupil's id and the
// notice's, for each notice in it.
pub fn note_delivery(
  edit db: State,
  carried: [(Text, Text)],
  address: Str,
  is_accepted: Bool,
  now: Moment,
) {
  claim db.differs_only_in_notices(old db)
  claim every id: Text { is_noted(old db, db, carried, id, is_accepted, now) }

  for done, (pupil, notice_id) in carried {
    invariant db.differs_only_in_notices(old db)
    invariant every id: Text { is_noted(old db, db, carried[..done], id, is_accepted, now) }

    notice = db.notices.get(pupil) else continue
    :untold(awaited) = notice.telling else continue
    if notice.id != notice_id or is_too_late_to_mail(notice, now) { continue }
    telling: Telling = if is_accepted {
      :by_letter
    } else {
      :untold(awaited.filter(it => it != address))
    }

    db.notices.put(pupil, Notice { ..notice, telling })
  }
}

// A family is told just when the relay accepts this very notice in time, and its last day stays.
spec fn is_noted(
  before: State,
  after: State,
  carried: [(Text, Text)],
  id: Str,
  is_accepted: Bool,
  now: Moment,
) -> Bool {
  match (before.notices.row(id), after.notices.row(id)) {
    (some(was), some(it)) if not was.is_told() => it == Notice { ..was, telling: it.telling }
      and if is_accepted
          and carried.any(one => one.0 == id and one.1 == was.id)
          and now <= was.given_at + 72h {
            it.telling is :by_letter
          } else {
            not it.is_told()
          }
    (was, it) => was == it
  }
}

// ## Ending notice
// A result doesn't look at the clock, since every open screen would then have to work its results
// out again every two seconds. So a notice is removed when its time is up.

pub fn end_each_midnight() {
  zone = backend.server_zone() catch e { panic("the server started, so it has a zone: {e}") }
  jobs.daily(database, "end notices", zone, (db, tx) => end_due(edit db, day_of(tx.now, zone)))
}

// Call this before serving, for any midnight that the server was stopped over.
pub fn end_overdue() {
  zone = backend.server_zone()
  database.change(rules.no_caller(), (db, tx) => end_due(edit db, day_of(tx.now, zone))) catch e {
    logging.warn("notices that have run out weren't ended yet: {e}")
  }
}

fn end_due(edit db: State, today: Date) {
  // The harm: a bus stops before its family has been told, or before its last day has passed.
  claim every id: Text {
    has_run_out =
      (old db).notices.row(id) is some(it) and it.telling is not :untold(_) and it.last_day < today
    db.notices.row(id) == if has_run_out { none } else { (old db).notices.row(id) }
  }

  for (id, notice) in db.notices.all().to_list() {
    if notice.is_told() and today > notice.last_day { db.notices.remove(id) }
  }
}
