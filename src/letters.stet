// The mail that tells families of a ruling. It names no child, since an address may be mistyped.
import error
import json { Json }
import smtp
import server/backend { Tx, User }
import server/jobs
import server/mail
import ../share/outcomes { Outcome }
import ./access
import ./access { registered }
import ./mail_settings
import ./results
import ./rides
import ./rides { Summary, is_due, is_owed_ride }
import ./road_map
import ./rows { ChallengeKey, Pupil, Stretch }
import ./state { database, State }

// Why someone is told. A letter gives each that applies, in this order.
table Concern | sentence: Str {
  ride_lost   | "Because of this, a child of yours no longer gets the bus."
  ride_gained | "Because of this, a child of yours now gets the bus."
  new_route   | "Because of this, a child of yours has a different route to walk."
  challenged  | "This answers your challenge."
}

data Letter { to: Text, subject: Text, text: Text }
Letter is Json { is_saved = true }

// A job's owner is the address that it's for.
data Letters {}

Letters is jobs.Queue {
  name = "letters"
  Value = Letter
}

// Call this in the change that makes a ruling, with the map as it was before.
pub fn announce(db: State, edit tx: Tx, user: User, old_map: [Stretch], ruled: Stretch) {
  claim succeeds == access.is_staff(user)

  stretch = road_map.stretch(db, ruled)
  verdict = ruled.walkers.as_ruling().lower_ascii()
  opening = "The committee has ruled {stretch.road}, from {stretch.from.name} to {stretch.to.name}, {verdict}."
  for address, concerns in concerned(db, user, old_map, ruled) {
    sentences = Concern.all.filter(it => concerns.has(it)).map(it => it.sentence)
    post(edit tx, address, "{opening}\n\n{sentences.join("\n\n")}")
  }
}

// A queue runs its jobs in any order, and a family will go by the last thing that it reads. So an
// address has one letter waiting at most, and later news is added to its end.
fn post(edit tx: Tx, to: Str, take text: Text) {
  // One that can't be read was left by a newer release, and waits for that.
  if (Letters {}.first_for(tx, to) catch _ { none }) is some(waiting) {
    Letters {}.cancel(edit tx, waiting)
    text = "{waiting.value.text}\n\nSince then:\n\n{text}"
  }

  Letters {}.add(edit tx, to, Letter { to, subject: "A ruling on a walk to school", text })
}

// The news for each address that has any.
type News = Map<Text, Set<Concern>>

spec fn hears(news: News, address: Str, concern: Concern) -> Bool {
  news.get(address) is some(concerns) and concerns.has(concern)
}

fn concerned(db: State, user: User, old_map: [Stretch], ruled: Stretch) -> News {
  claim succeeds == access.is_staff(user)

  // Both parents hear of each child's news, and everyone who challenged hears that it's answered.
  claim if succeeds {
    every id: Text {
      if registered(db, id) is some(child) { is_told_of(result, db, old_map, child) }
    }
  }

  claim if succeeds {
    every address: Text {
      hears(result, address, :challenged) == has_challenged(db, ruled, address)
    }
  }

  // The harm: someone is told that a child of theirs has gained or lost a ride, and none has.
  claim if succeeds { is_all_true(result, db, old_map, ruled) }

  var found = challengers(db, ruled)
  (new_map, pupils) = (db.stretches.all().values(), access.all_pupils(db, user))
  trips = results.trips_of(db, pupils)
  before = rides.plan_all(old_map, db.limits, trips)
  after = rides.plan_all(new_map, db.limits, trips)
  for done, (id, pupil) in pupils {
    invariant every (_, child) in pupils[..done] { is_told_of(found, db, old_map, child) }
    invariant every address: Text {
      if has_challenged(db, ruled, address) { hears(found, address, :challenged) }
    }

    invariant is_all_true(found, db, old_map, ruled)

    concern = concern_for(before[done], after[done]) else continue
    prove registered(db, id) == pupil
    prove every address in pupil.parents { is_true(concern, db, old_map, ruled, address) }
    tell(edit found, pupil.parents, concern)
  }

  found
}

fn challengers(db: State, ruled: Stretch) -> News {
  claim every address: Text {
    every concern: Concern {
      hears(result, address, concern)
        == (concern is :challenged and has_challenged(db, ruled, address))
    }
  }

  answered = db.challenges.all().under((ruled.id, ruled.rulings_made - 1)).keys()
  prove every key in answered { key.0 == ruled.id and key.1 == ruled.rulings_made - 1 }
  prove every key in answered { db.challenges.row(key) is not none }
  prove every key: ChallengeKey {
    if key.0 == ruled.id
        and key.1 == ruled.rulings_made - 1
        and db.challenges.row(key) is not none {
      answered.has(key)
    }
  }

  var found: News = Map()
  tell(edit found, answered.filter_map(key => db.addresses.get(key.2)), :challenged)
  found
}

fn tell(edit news: News, addresses: [Text], concern: Concern) {
  claim every address: Text {
    every it: Concern {
      hears(news, address, it)
        == (hears(old news, address, it) or (it == concern and addresses.has(address)))
    }
  }

  for address in addresses { _ = news.get_or_insert(address, Set()).add(concern) }
}

// Whether the child had a ride, and whether they have one now.
spec fn rides_of(db: State, old_map: [Stretch], child: Pupil) -> (Bool, Bool)? {
  trip = try results.trip_for(db, child)
  (is_owed_ride(old_map, db.limits, trip), is_owed_ride(db.roads(), db.limits, trip))
}

spec fn has_new_length(db: State, old_map: [Stretch], child: Pupil) -> Bool {
  results.trip_for(db, child) is some(trip) and every outcome: Outcome {
    not (is_due(old_map, db.limits, trip, outcome) and is_due(db.roads(), db.limits, trip, outcome))
  }
}

spec fn is_told_of(news: News, db: State, old_map: [Stretch], child: Pupil) -> Bool {
  every address in child.parents {
    match rides_of(db, old_map, child) {
      some((true, false)) => hears(news, address, :ride_lost)
      some((false, true)) => hears(news, address, :ride_gained)
      some((false, false)) if has_new_length(db, old_map, child) => hears(news, address, :new_route)
      else => true
    }
  }
}

spec fn is_all_true(news: News, db: State, old_map: [Stretch], ruled: Stretch) -> Bool {
  every address: Text {
    every concern: Concern {
      if hears(news, address, concern) { is_true(concern, db, old_map, ruled, address) }
    }
  }
}

spec fn has_challenged(db: State, ruled: Stretch, address: Str) -> Bool {
  any key: ChallengeKey {
    key.0 == ruled.id
      and key.1 == ruled.rulings_made - 1
      and db.challenges.row(key) is not none
      and db.addresses.row(key.2) == address
  }
}

spec fn is_true(
  concern: Concern,
  db: State,
  old_map: [Stretch],
  ruled: Stretch,
  address: Str,
) -> Bool {
  match concern {
    :ride_lost => has_child(db, old_map, address, (true, false))
    :ride_gained => has_child(db, old_map, address, (false, true))
    :new_route => has_child(db, old_map, address, (false, false))
    :challenged => has_challenged(db, ruled, address)
  }
}

spec fn has_child(db: State, old_map: [Stretch], address: Str, rides: (Bool, Bool)) -> Bool {
  any id: Text {
    registered(db, id) is some(child)
      and child.parents.has(address)
      and rides_of(db, old_map, child) == rides
  }
}

fn concern_for(before: Summary, after: Summary) -> Concern? {
  match (before.outcome.has_ride(), after.outcome.has_ride()) {
    (true, false) => :ride_lost
    (false, true) => :ride_gained
    (false, false) if before != after => :new_route
    else => none
  }
}

// Sends the letters until the server stops. `account_mail.send_links` logs what's wrong with the
// settings.
pub fn send() {
  (mailer, site_url) = (mail_settings.mailer(), mail_settings.site_url()) catch _ { return }
  in_turn = jobs.Options { max_concurrent_per_owner: 1 }
  Letters {}.run_calls(database, :one_peer, options: in_turn, job => {
    Letter { to, subject, text } = job.value
    address = smtp.Address.parse(to) else fail jobs.give_up(error.other("bad address"))
    message = smtp.Mail {
      sender: smtp.Mailbox { name: "", address: mailer.sender },
      to: [smtp.Mailbox { name: "", address }],
      subject,
      text: "{text}\n\nTo see each of your children's results, sign in with this address at {site_url}\n",
    }

    jobs.require_sent(mail.try_send_smtp(mailer.relay, job.idempotency_key, message))
  })
}
