// The mail that tells families of a change. It names no child, since an address may be mistyped.
import error
import json { Json }
import smtp
import time { Date }
import server/backend { Tx }
import server/jobs
import server/mail
import server/rules
import ./access { has_address }
import ./letter_wording
import ./mail_settings
import ./news
import ./news { Concern, Item, News }
import ./notices
import ./rows { Stretch }
import ./shifts { Shift }
import ./state { database, State }

// `text` is what a release from before notices left waiting, and `reports` has the oldest first.
data Letter { to: Text, subject: Text, text: Text = "", reports: List<Report> = [] }
Letter is Json { is_saved = true }

// What one change has for one address.
data Report { opening: Text, items: List<Item>, notices: List<GivenNotice> }

data GivenNotice { pupil: Text, id: Text, last_day: Date }

fn Letter.carried(self) -> List<GivenNotice> { @reports.flat_map(report => report.notices) }

// A job's owner is the address that it's for.
data Letters {}

Letters is jobs.Queue {
  name = "letters"
  Value = Letter
}

// ## Posting

// Call this in the change that makes a ruling, once its notices have been given.
pub fn announce_ruling(db: State, edit tx: Tx, changed: [Shift], ruled: Stretch) {
  opening = letter_wording.opening_for_ruling(db, ruled)
  post_all(db, edit tx, "A ruling on a walk to school", opening, news.of_ruling(db, changed, ruled))
}

const about_a_ride = "A change to a ride to school"

// Likewise for a change by the office.
pub fn announce_change(db: State, edit tx: Tx, opening: Str, due: News) {
  post_all(db, edit tx, about_a_ride, opening, due)
}

fn post_all(db: State, edit tx: Tx, subject: Str, opening: Str, due: News) {
  for address, heard in due {
    var report = Report { opening, items: [], notices: [] }
    for item in heard {
      report.items.push(item)
      if item.concern.gives_notice and item.pupil is some(pupil) {
        notice = db.notices.get(pupil) else panic("a child who stops qualifying is on notice")
        report.notices.push(GivenNotice { pupil, id: notice.id, last_day: notice.last_day })
      }
    }

    post(edit tx, Letter { to: address, subject, reports: [report] })
  }
}

// A queue runs its jobs in any order, and a family will go by the last thing that it reads. So an
// address has one letter waiting at most, and later news is added to its end.
fn post(edit tx: Tx, take letter: Letter) {
  // One that can't be read was left by a newer release, and waits for that.
  if (Letters {}.first_for(tx, letter.to) catch _ { none }) is some(waiting) {
    Letters {}.cancel(edit tx, waiting)
    letter.text = waiting.value.text
    letter.reports = waiting.value.reports + letter.reports
  }

  Letters {}.add(edit tx, letter.to, letter)
}

// ## Wording

// Returns what's left of the letter, and its body.
fn as_it_goes(db: State, waiting: Letter) -> (Letter, Text) {
  letter = up_to_date(db, waiting)
  (letter, with_reminder(db, letter))
}

// While a letter waits, a child may be taken from its address, or get a later last day.
fn up_to_date(db: State, letter: Letter) -> Letter {
  claim result.to == letter.to

  // The harm: someone reads of a child who is no longer theirs.
  claim every report in result.reports {
    not report.items.is_empty()
      and (every it in report.items { is_for(db, result.to, it) })
      and every it in report.notices { has_address(db, it.pupil, result.to) }
  }

  claim every report in letter.reports {
    every item in report.items {
      if is_for(db, result.to, item) {
        result.reports.any(it => it.opening == report.opening and it.items.has(item))
      }
    }
  }

  children = Set.of(children_at(db, letter.to))
  reports = letter.reports.map(report => Report {
    opening: report.opening,
    items: report.items.filter(it => not (it.pupil is some(pupil) and not children.has(pupil))),
    notices: report.notices.filter(it => children.has(it.pupil)).map(it => with_latest_day(db, it)),
  })

  Letter { ..letter, reports: reports.filter(report => not report.items.is_empty()) }
}

fn with_latest_day(db: State, given: GivenNotice) -> GivenNotice {
  if db.notices.get(given.pupil) is some(notice) and notice.id == given.id {
    return GivenNotice { ..given, last_day: notice.last_day }
  }

  given
}

spec fn is_for(db: State, address: Str, item: Item) -> Bool {
  if item.pupil is some(id) { has_address(db, id, address) }
}

fn children_at(db: State, address: Str) -> List<Text> {
  claim every id: Text { result.has(id) == has_address(db, id, address) }

  db.pupils.all_with_key(it => it.parent, address).keys()
}

const still_on_notice = "A child of yours is still on notice, and their bus is still due to end."

// A letter names no child, so one child's new ride could be taken for the end of another's notice.
fn with_reminder(db: State, letter: Letter) -> Text {
  spec has_gain = letter.text.contains(Concern.ride_gained.sentence)
    or any report in letter.reports {
      any item in report.items { item.concern is :ride_gained }
    }

  spec is_on_notice = any id: Text {
    has_address(db, id, letter.to) and db.notices.row(id) is not none
  }

  claim result
    == if has_gain and is_on_notice {
      "{letter.body()}\n\n{still_on_notice}"
    } else {
      letter.body()
    }

  is_due =
    letter.tells_of(:ride_gained) and children_at(db, letter.to).any(id => db.notices.has(id))
  if is_due { "{letter.body()}\n\n{still_on_notice}" } else { letter.body() }
}

fn Letter.tells_of(self, concern: Concern) -> Bool {
  @text.contains(concern.sentence)
    or @reports.any(report => report.items.any(it => it.concern == concern))
}

// A family whose child walks might not open a letter about a ride.
fn Letter.true_subject(self) -> Text {
  has_ride_news = [Concern.ride_lost, :fresh_notice, :ride_gained].any(it => @tells_of(it))
  if @subject == about_a_ride and not has_ride_news {
    "A change to a walk to school"
  } else {
    @subject
  }
}

fn Letter.body(self) -> Text {
  parts = @reports.map(report => report.paragraphs().join("\n\n"))
  (if @text.is_empty() { parts } else { [copy @text] + parts }).join("\n\nSince then:\n\n")
}

fn Report.paragraphs(self) -> List<Text> {
  var written: List<Text> = [@opening]
  for concern in Concern.all.filter(it => @items.any(item => item.concern == it)) {
    if not concern.gives_notice {
      written.push(concern.sentence)
      continue
    }

    for day in Set.of(@notices.map(it => it.last_day).sorted()) {
      month = time.month_names[day.month - 1]
      written.push("{concern.sentence} Their bus ends after {month} {day.day}, {day.year}.")
    }
  }

  written
}

// ## Sending

// Sends the letters until the server stops. `account_mail.send_links` logs what's wrong with the
// settings.
pub fn send() {
  (mailer, site_url) = (mail_settings.mailer(), mail_settings.site_url()) catch _ { return }
  in_turn = jobs.Options { max_concurrent_per_owner: 1 }
  Letters {}.run_calls(database, :one_peer, options: in_turn, job => {
    (letter, body) = as_it_goes(database.state(), job.value)
    if body.is_empty() { return }
    address = smtp.Address.parse(letter.to) else {
      record(letter, is_accepted: false)
      fail jobs.give_up(error.other("bad address"))
    }

    message = smtp.Mail {
      sender: smtp.Mailbox { name: "", address: mailer.sender },
      to: [smtp.Mailbox { name: "", address }],
      subject: letter.true_subject(),
      text: "{body}\n\nTo see each of your children's results, sign in with this address at {site_url}\n",
    }

    // A mailbox may hide a mail whose key it has seen, even if the words are different.
    key = if body == job.value.body() { job.idempotency_key[..] } else { "" }
    verdict = mail.try_send_smtp(mailer.relay, key, message)
    if verdict is :done(_) | :give_up(_, _) { record(letter, is_accepted: verdict is :done(_)) }
    jobs.require_sent(verdict)
  })
}

// This isn't left to the queue, which drops the answer if later news has replaced the job
// meanwhile.
fn record(letter: Letter, is_accepted: Bool) {
  carried = letter.carried().map(it => (it.pupil, it.id))
  if carried.is_empty() { return }
  database.change(rules.no_caller(), (db, tx) => {
    notices.note_delivery(edit db, carried, letter.to, is_accepted, tx.now)
  })
}
