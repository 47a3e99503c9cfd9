// The mail that tells families of a ruling. It names no child, since an address may be mistyped.
import error
import json { Json }
import smtp
import server/backend { Tx, User }
import server/jobs
import server/mail
import ./access
import ./mail_settings
import ./results
import ./rides { Plan, Planner }
import ./road_map
import ./rows { Stretch }
import ./state { database, State }

// Why someone is told. If there are several reasons, the first of these is given.
table Concern | sentence: Str {
  ride_lost   | "Because of this, a child of yours no longer gets the bus."
  ride_gained | "Because of this, a child of yours now gets the bus."
  new_route   | "Because of this, a child of yours has a different route to walk."
  challenged  | "This answers your challenge."
}

data Letter { to: Text, subject: Text, text: Text }
Letter is Json { is_saved = true }

data Letters {}

Letters is jobs.Queue {
  name = "letters"
  Value = Letter
}

// Call this in the change that makes a ruling, with the map as it was before.
pub fn announce(db: State, edit tx: Tx, user: User, old_map: [Stretch], ruled: Stretch) {
  stretch = road_map.stretch(db, ruled)
  verdict = ruled.walkers.as_ruling().lower_ascii()
  news = "The committee has ruled {stretch.road}, from {stretch.from.name} to {stretch.to.name}, {verdict}."
  for address, concern in concerned(db, user, old_map, ruled) {
    letter = Letter {
      to: address,
      subject: "A ruling on a walk to school",
      text: "{news}\n\n{concern.sentence}",
    }

    Letters {}.add(edit tx, "rulings", letter)
  }
}

// Returns each address that should be told, once.
fn concerned(db: State, user: User, old_map: [Stretch], ruled: Stretch) -> Map<Text, Concern> {
  var found = Map<Text, Concern>()
  for (_, _, parent) in db.challenges.all().under((ruled.id, ruled.rulings_made - 1)).keys() {
    if db.addresses.get(parent) is some(address) { found[address] = :challenged }
  }

  new_map = db.stretches.all().values()
  var before = Planner(old_map, db.limits), after = Planner(new_map, db.limits)
  for (_, pupil) in access.all_pupils(db, user) {
    trip = results.trip_of(db, pupil)
    concern = concern_for(before.plan(trip), after.plan(trip)) else continue
    for address in pupil.parents {
      if Int(concern) <= Int(found.get(address) else :challenged) { found[address] = concern }
    }
  }

  found
}

fn concern_for(before: Plan, after: Plan) -> Concern? {
  match (before.outcome.has_ride(), after.outcome.has_ride()) {
    (true, false) => :ride_lost
    (false, true) => :ride_gained
    (false, false) if before.steps.map(it => it.id) != after.steps.map(it => it.id) => :new_route
    else => none
  }
}

// Sends the letters until the server stops. `account_mail.send_links` logs what's wrong with the
// settings.
pub fn send() {
  (mailer, site_url) = (mail_settings.mailer(), mail_settings.site_url()) catch _ { return }
  Letters {}.run_calls(database, :one_peer, job => {
    Letter { to, subject, text } = job.value
    address = smtp.Address.parse(to) else fail jobs.give_up(error.other("bad address"))
    message = smtp.Mail {
      sender: smtp.Mailbox { name: "", address: mailer.sender },
      to: [smtp.Mailbox { name: "", address }],
      subject,
      text: "{text}\n\nTo see each of your children's results, sign in with this address at {site_url}\n",
    }

    jobs.require_sent(mail.try_send_smtp(mailer.relay, job.idempotency_key, message))
  })
}
