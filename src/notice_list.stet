// The office's list of running notices, where it records telling a family itself.
import calls { Seen }
import time { Date }
import server/backend { Now, ServerZone, Tx, User }
import ./access
import ./account
import ./notices { day_of }
import ./rows { Notice, Pupil }
import ./spelling
import ./state { State }

pub type WhyUntold = no_address | letter_waiting | not_delivered

// What an officer decides on. `notice` is its id, and `last_day` is the one that it would then
// have.
pub data IfTold { notice: Text, last_day: Date }

// `officer` is the name of whoever recorded telling the family, unless a letter did.
pub type Standing = untold(WhyUntold, IfTold) | told(last_day: Date, officer: Text?)

pub data ListedNotice { key id: Text, name: Text, addresses: List<Text>, standing: Standing }

// Gives the untold first, and then goes by last day and by name.
export query running(user: User, db: State, now: Now, zone: ServerZone) -> List<ListedNotice> {
  access.permit(user, :keep_records)
  today = day_of(now, zone)
  var found = List<ListedNotice>()
  for (id, notice) in db.notices.all().to_list() {
    pupil = access.pupil(db, user, id)
    standing: Standing = match notice.telling {
      :untold(awaited) =>
        :untold(why_untold(notice, pupil, awaited, now), if_told(db, notice, today))
      :by_letter => :told(notice.last_day, none)
      :in_person(officer) => :told(notice.last_day, account.name_of(db, officer))
    }

    found.push(ListedNotice { id, name: pupil.name, addresses: pupil.parents, standing })
  }

  found.sorted_by(it => match it.standing {
    :untold(_, _) => (false, today, spelling.loose_key(it.name))
    :told(last_day, _) => (true, last_day, spelling.loose_key(it.name))
  })
}

fn why_untold(notice: Notice, pupil: Pupil, awaited: [Text], now: Moment) -> WhyUntold {
  if pupil.parents.is_empty() { return :no_address }
  if awaited.is_empty() or notices.is_too_late_to_mail(notice, now) {
    :not_delivered
  } else {
    :letter_waiting
  }
}

fn if_told(db: State, notice: Notice, today: Date) -> IfTold {
  IfTold { notice: notice.id, last_day: notices.extended(db, notice.last_day, today) }
}

export mutation record_told(
  user: User,
  edit db: State,
  edit tx: Tx,
  zone: ServerZone,
  id: Text,
  seen: Seen<IfTold>,
) {
  // It gets the last day that the officer saw, which leaves the family at least a whole period.
  claim if succeeds {
    (old db).notices.row(id) is some(was)
      and not was.is_told()
      and db.notices.row(id) is some(it)
      and (was.id, it.last_day) == (seen.value.notice, seen.value.last_day)
      and it.last_day == notices.extended(db, was.last_day, day_of(tx.now, zone))
      and it.telling == :in_person(user.id)
  }

  access.permit(user, :keep_records)
  today = day_of(tx.now, zone)
  notice = db.notices.get(id) else fail calls.not_found("That pupil isn't on notice.")
  if notice.is_told() { fail calls.invalid("That family has already been told.") }
  due = if_told(db, notice, today)
  seen.check_unchanged(
    due,
    message: "This notice has changed. Check the family and the last day, and try again.",
  )
  db.notices.put(id, Notice { ..notice, last_day: due.last_day, telling: :in_person(user.id) })
}
