// Handing the waiting letters to the mail relay, and recording which notices it has accepted.
import error
import smtp
import server/jobs { Queue }
import server/mail
import server/rules
import ./letter_wording { Worded }
import ./letters { Letter, Letters }
import ./mail_settings
import ./notices
import ./state { database, State }

// Sends the letters until the server stops. `account_mail.send_links` logs what's wrong with the
// settings.
pub fn send() {
  (mailer, site_url) = (mail_settings.mailer(), mail_settings.site_url()) catch _ { return }
  in_turn = jobs.Options { max_concurrent_per_owner: 1 }
  Letters {}.run_calls(database, :one_peer, options: in_turn, job => {
    (letter, Worded { subject, body }) = as_it_goes(database.state(), job.value)
    if body.is_empty() { return }
    address = smtp.Address.parse(letter.to) else {
      record(letter, is_accepted: false)
      fail jobs.give_up(error.other("bad address"))
    }

    message = smtp.Mail {
      sender: smtp.Mailbox { name: "", address: mailer.sender },
      to: [smtp.Mailbox { name: "", address }],
      subject,
      text: letter_wording.with_link(body, site_url),
    }

    // A mailbox may hide a mail whose key it has seen, even if the words are different.
    key = if body == letter_wording.news_in(job.value) { job.idempotency_key[..] } else { "" }
    verdict = mail.try_send_smtp(mailer.relay, key, message)
    if verdict is :done(_) | :give_up(_, _) { record(letter, is_accepted: verdict is :done(_)) }
    jobs.require_sent(verdict)
  })
}

// Returns what's left of the letter, and its words, both from one reading of the district.
fn as_it_goes(db: State, waiting: Letter) -> (Letter, Worded) {
  letter = letters.up_to_date(db, waiting)
  (letter, letter_wording.word(db, letter))
}

// This isn't left to the queue, which drops the answer if later news has replaced the job
// meanwhile.
fn record(letter: Letter, is_accepted: Bool) {
  carried = letter.reports.flat_map(report => report.notices).map(it => (it.pupil, it.id))
  if carried.is_empty() { return }
  database.change(rules.no_caller(), (db, tx) => {
    notices.note_delivery(edit db, carried, letter.to, is_accepted, tx.now)
  })
}
