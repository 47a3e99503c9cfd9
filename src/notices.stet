// The notice that a family gets before their child's bus stops.
import calls { Edit }
import logging
import time { Date }
import server/backend { ServerZone, Tx, User }
import server/jobs
import server/rules
import ../share/measures { NoticeDays }
import ../share/outcomes { OnNotice }
import ./access
import ./rows { Notice, Telling }
import ./shifts { Shift }
import ./state { database, State }

// ## Days

pub fn day_of(now: Moment, zone: ServerZone) -> Date { zone.to_local(now).date }

// The last day of a notice that's given today.
pub fn last_day_from(db: State, today: Date) -> Date {
  today.plus_days(db.notice_days) else panic("the clock is past the year 9999")
}

// A notice that's given again, or told in person, never gets an earlier last day.
pub fn extended(db: State, last_day: Date, today: Date) -> Date {
  from_today = last_day_from(db, today)
  if last_day > from_today { last_day } else { from_today }
}

export query period(user: User, db: State) -> NoticeDays {
  access.permit(user, :keep_records)
  db.notice_days
}

export mutation set_period(user: User, edit db: State, change: Edit<NoticeDays>) -> NoticeDays {
  access.permit(user, :keep_records)
  db.notice_days = change.over(db.notice_days)
  db.notice_days
}

// ## Who is on notice

// As much of a pupil's notice as goes with their result.
pub fn shown_for(db: State, id: Str) -> OnNotice? {
  notice = try db.notices.get(id)
  OnNotice { last_day: if notice.is_told() { notice.last_day } else { none } }
}

// ## Giving notice

// Gives notice to those who stop qualifying, and cancels it for those who start.
pub fn follow(edit db: State, edit tx: Tx, shifts: [Shift], today: Date) {
  notice_id = tx.new_id()
  for shift in shifts {
    if shift.stops() {
      give(edit db, shift.id, shift.pupil.parents, notice_id, tx.now, today)
    }

    if shift.starts() { db.notices.remove(shift.id) }
  }
}

pub fn give(edit db: State, id: Str, parents: [Text], notice_id: Str, now: Moment, today: Date) {
  last_day = extended(db, db.notices.get(id)?.last_day else today, today)
  db.notices.put(id, Notice { id: notice_id, given_at: now, last_day, telling: :untold(parents) })
}

// ## Telling the family

// A letter that goes later than this would leave the family too little of their notice.
pub fn is_too_late_to_mail(notice: Notice, now: Moment) -> Bool { now > notice.given_at + 72h }

// Records that the relay has accepted or refused a notice for one address.
pub fn note_delivery(
  edit db: State,
  id: Str,
  notice_id: Str,
  address: Str,
  is_accepted: Bool,
  now: Moment,
) {
  notice = db.notices.get(id) else return
  :untold(awaited) = notice.telling else return
  if notice.id != notice_id or is_too_late_to_mail(notice, now) { return }
  telling: Telling = if is_accepted {
    :by_letter
  } else {
    :untold(awaited.filter(it => it != address))
  }

  db.notices.put(id, Notice { ..notice, telling })
}

// ## Ending notice
// A result doesn't look at the clock, since every open screen would then have to work its results
// out again every two seconds. So a notice is removed when its time is up.

pub fn end_each_midnight() {
  zone = backend.server_zone() catch e { panic("the server started, so it has a zone: {e}") }
  jobs.daily(database, "end notices", zone, (db, tx) => end_due(edit db, day_of(tx.now, zone)))
}

// Call this before serving, for any midnight that the server was stopped over.
pub fn end_overdue() {
  zone = backend.server_zone()
  database.change(rules.no_caller(), (db, tx) => end_due(edit db, day_of(tx.now, zone))) catch e {
    logging.warn("notices that have run out weren't ended yet: {e}")
  }
}

fn end_due(edit db: State, today: Date) {
  for (id, notice) in db.notices.all().to_list() {
    if notice.is_told() and today > notice.last_day { db.notices.remove(id) }
  }
}
