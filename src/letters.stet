// The letters that are waiting to tell families of a change. Each is saved as its news, which
// letter_wording.stet only puts into words as letter_sending.stet sends it.
import json { Json }
import time { Date }
import server/backend { Tx }
import server/jobs
import ./access { has_address }
import ./letter_wording
import ./news
import ./news { Item, News }
import ./proposals { Proposal }
import ./rows { Stretch }
import ./shifts { Shift }
import ./state { State }

// `reports` has the oldest first. A release from before notices saved its letters already worded,
// and `old_text` is what one of those left waiting.
pub data Letter { to: Text, latest_label: Text, old_text: Text = "", reports: List<Report> = [] }

pub Letter is Json {
  is_saved = true
  latest_label as "subject"
  old_text as "text"
}

// Every release has saved a letter's latest cause as one of these labels, so they can't change.
pub table Cause | label: Str {
  ruling        | "A ruling on a walk to school"
  office_change | "A change to a ride to school"
}

pub fn Letter.latest_cause(self) -> Cause {
  if @latest_label == Cause.ruling.label { :ruling } else { :office_change }
}

// What one change has for one address.
pub data Report { opening: Text, items: List<Item>, notices: List<GivenNotice> }

pub data GivenNotice { pupil: Text, id: Text, last_day: Date }

// A job's owner is the address that it's for.
pub data Letters {}

pub Letters is jobs.Queue {
  name = "letters"
  Value = Letter
}

// ## Posting

// Call this in the change that makes a ruling, once its notices have been given.
pub fn announce_ruling(db: State, edit tx: Tx, changed: [Shift], ruled: Stretch) {
  opening = letter_wording.opening_for_ruling(db, ruled)
  post_all(db, edit tx, :ruling, opening, news.of_ruling(db, changed, ruled))
}

// Likewise for a change by the office.
pub fn announce_change(before: State, db: State, edit tx: Tx, made: Proposal, due: News) {
  post_all(db, edit tx, :office_change, letter_wording.opening_for_change(before, db, made), due)
}

fn post_all(db: State, edit tx: Tx, cause: Cause, opening: Str, due: News) {
  for address, heard in due {
    var report = Report { opening, items: [], notices: [] }
    for item in heard {
      report.items.push(item)
      if item.concern.gives_notice and item.pupil is some(pupil) {
        notice = db.notices.get(pupil) else panic("a child who stops qualifying is on notice")
        report.notices.push(GivenNotice { pupil, id: notice.id, last_day: notice.last_day })
      }
    }

    post(edit tx, address, cause, report)
  }
}

// A queue runs its jobs in any order, and a family will go by the last thing that it reads. So an
// address has one letter waiting at most, and later news is added to its end.
fn post(edit tx: Tx, address: Str, cause: Cause, take report: Report) {
  var letter = Letter { to: address, latest_label: cause.label }

  // One that can't be read was left by a newer release, and waits for that.
  if (Letters {}.first_for(tx, address) catch _ { none }) is some(waiting) {
    Letters {}.cancel(edit tx, waiting)
    letter = Letter { ..waiting.value, latest_label: cause.label }
  }

  letter.reports.push(report)
  Letters {}.add(edit tx, address, letter)
}

// ## Waiting

// While a letter waits, a child may be taken from its address, or get a later last day.
pub fn up_to_date(db: State, letter: Letter) -> Letter {
  claim result.to == letter.to

  // The harm: someone reads of a child who is no longer theirs.
  claim every report in result.reports {
    not report.items.is_empty()
      and (every it in report.items { is_for(db, result.to, it) })
      and every it in report.notices { has_address(db, it.pupil, result.to) }
  }

  claim every report in letter.reports {
    every item in report.items {
      if is_for(db, result.to, item) {
        result.reports.any(it => it.opening == report.opening and it.items.has(item))
      }
    }
  }

  children = Set.of(children_at(db, letter.to))
  reports = letter.reports.map(report => Report {
    opening: report.opening,
    items: report.items.filter(it => not (it.pupil is some(pupil) and not children.has(pupil))),
    notices: report.notices.filter(it => children.has(it.pupil)).map(it => with_latest_day(db, it)),
  })

  Letter { ..letter, reports: reports.filter(report => not report.items.is_empty()) }
}

fn with_latest_day(db: State, given: GivenNotice) -> GivenNotice {
  if db.notices.get(given.pupil) is some(notice) and notice.id == given.id {
    return GivenNotice { ..given, last_day: notice.last_day }
  }

  given
}

spec fn is_for(db: State, address: Str, item: Item) -> Bool {
  if item.pupil is some(id) { has_address(db, id, address) }
}

pub fn children_at(db: State, address: Str) -> List<Text> {
  claim every id: Text { result.has(id) == has_address(db, id, address) }

  db.pupils.all_with_key(it => it.parent, address).keys()
}
