// Reading the letters that a scene has sent. The sentences that tests expect are typed out here,
// and not taken from the server, so that a slip in its wording is noticed.
import server/scenarios { Checkpoint, OutgoingCall, last_as_reply }

// ## Reading

pub fn mail_to(name: Str, since: Checkpoint) -> List<OutgoingCall> {
  since.outgoing_calls("MAIL {name}@example.com")
}

// The one letter that they've been sent, or "" if there's none.
pub fn letter_to(name: Str, since: Checkpoint) -> Text {
  sent = mail_to(name, since)
  expect sent.size <= 1
  if sent.is_empty() { "" } else { copy last_as_reply(sent).body }
}

pub fn subject_to(name: Str, since: Checkpoint) -> Text {
  sent = mail_to(name, since)
  expect sent.size == 1
  sent[0].header("subject")
}

// Without the last, which always says where to sign in.
pub fn paragraphs(letter: Str) -> List<Text> {
  var found = letter.lines().filter(line => not line.is_empty()).map(line => Text(line))
  if found.pop() is some(last) { expect last == where_to_sign_in }
  found
}

// What it means for the family, without the paragraphs that say what happened.
pub fn news_in(letter: Str) -> List<Text> {
  paragraphs(letter).filter(it => {
    not (it == since_then
      or it.starts_with("The committee has ruled ")
      or it.starts_with("The transportation office has "))
  })
}

// What they've been told of their children, in all their letters, in the order that they'd read it.
pub fn news_for(name: Str, since: Checkpoint) -> List<Text> {
  said = mail_to(name, since).flat_map(letter => news_in(letter.body))
  said.filter(it => it.starts_with("Because of this"))
}

// ## Subjects

pub const about_a_ruling = "A ruling on a walk to school"
pub const about_a_ride = "A change to a ride to school"
pub const about_a_walk = "A change to a walk to school"

// ## What happened

pub fn committee_ruled(verdict: Str) -> Text { "The committee has ruled {verdict}." }
pub fn office_has(done: Str) -> Text { "The transportation office has {done}." }

pub fn highway_ruled(verdict: Str) -> Text {
  committee_ruled("Highway, from Home to Gate, {verdict}")
}

pub const highway_closed = office_has("closed a stretch: Highway, from Home to Gate")
pub const new_limits = office_has("changed the limits on walking")
pub const new_record = office_has("changed a pupil's record")
pub const since_then = "Since then:"

// ## What it means for the family

// Takes a day such as "March 15, 2027".
pub fn ride_lost(last_day: Str) -> Text {
  "Because of this, a child of yours no longer qualifies for the bus. Their bus ends after {last_day}."
}

pub fn fresh_notice(last_day: Str) -> Text {
  "This is a fresh notice that a child of yours no longer qualifies for the bus. Their bus ends after {last_day}."
}

pub const until_march_15 = ride_lost("March 15, 2027")
pub const ride_gained = "Because of this, a child of yours now gets the bus."
pub const new_route = "Because of this, a child of yours has a different route to walk."
pub const answered = "This answers your challenge."
pub const reminder = "A child of yours is still on notice, and their bus is still due to end."

const where_to_sign_in =
  "To see each of your children's results, sign in with this address at https://app.example"
