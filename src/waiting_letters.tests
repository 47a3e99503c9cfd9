// What becomes of a letter that can't go at once, while the district goes on changing.
import email { Email }
import server/scenarios { checkpoint, kill, set_peer, start, wait }
import ./actions { add_corner, add_pupil, add_stretch, edit_pupil, rule }
import ./mailbox {
  about_a_ride, about_a_ruling, about_a_walk, answered, fresh_notice, highway_closed, highway_ruled,
  letter_to, new_limits, new_record, new_route, news_for, paragraphs, reminder, ride_gained,
  ride_lost, since_then, subject_to, until_march_15,
}
import ./main { play }
import ./people { invited }
import ./town { Town, notices_in }
import ./village { Village }

with scenarios

// ## Later news

test "a letter waits out a relay that's down, and a restart" {
  play(() => {
    Village { office, mill_lane, .. } = village.build()
    _ = add_pupil(office, "Ada", 7, "Farm", parent: "ann")
    (member, _) = invited("mo", :committee)
    set_peer("smtp", :down)
    rule(member, mill_lane, :nobody)
    wait(1h)
    kill()
    set_peer("smtp", :ok)
    since = checkpoint()
    start([])
    wait(1h)
    expect letter_to("ann", since).contains(ride_gained)
  })
}

test "a family isn't left believing in a ride that was taken back while the relay was down" {
  play(() => {
    Village { office, mill_lane, .. } = village.build()
    _ = add_pupil(office, "Ada", 7, "Farm", parent: "ann")
    (member, _) = invited("mo", :committee)
    set_peer("smtp", :down)
    rule(member, mill_lane, :nobody)
    wait(1h)
    rule(member, mill_lane, :any_age)
    since = checkpoint()
    set_peer("smtp", :ok)
    wait(1h)
    expect news_for("ann", since) == [ride_gained, until_march_15]
  })
}

type NearSeven = Int where 6 <= it <= 8
type Minutes = Int where 0 <= it <= 30

// The relay is down for each ruling and restart, since news that's on its way then may come twice.
data Round { youngest: NearSeven, restarts: Bool, relay_recovers: Bool, pause: Minutes }

test "whatever the relay does, each family hears all of its news, in the order of the rulings" (
  rounds: [Round; 6],
) {
  set_time_limit(2m)
  play(() => {
    Village { office, mill_lane, .. } = village.build()
    families = [("ann", 6), ("bo", 7)]
    for (parent, age) in families { _ = add_pupil(office, "Pupil", age, "Farm", parent: parent) }
    ((member, _), since) = (invited("mo", :committee), checkpoint())
    for round in rounds {
      set_peer("smtp", :down)
      wait(5s)
      rule(member, mill_lane, :from_age(round.youngest))
      if round.restarts {
        kill()
        start([])
      }

      if round.relay_recovers { set_peer("smtp", :ok) }
      wait(1m * round.pause + 30s)
    }

    set_peer("smtp", :ok)
    wait(1h)
    for (parent, age) in families {
      var due = List<Text>(), has_ride = false
      for round in rounds {
        if has_ride == (age < round.youngest) { continue }
        has_ride = not has_ride
        due.push(if has_ride { ride_gained } else { until_march_15 })
      }

      expect news_for(parent, since) == due
    }
  })
}

test "later news doesn't overtake a letter that a slow relay is still taking" {
  play(() => {
    Village { office, mill_lane, .. } = village.build()
    _ = add_pupil(office, "Ada", 7, "Farm", parent: "ann")
    ((member, _), since) = (invited("mo", :committee), checkpoint())
    set_peer("smtp", :slow(20s))
    rule(member, mill_lane, :nobody)
    wait(5s)
    set_peer("smtp", :ok)
    rule(member, mill_lane, :any_age)
    wait(10s)
    expect news_for("ann", since) == [ride_gained]

    // Nobody knew yet that the first letter would arrive, so the second repeats it.
    wait(5m)
    expect news_for("ann", since)[1..] == [ride_gained, until_march_15]
  })
}

test "a letter has an office change and a ruling in their order, and the later gives its subject" {
  play(() => {
    Town { office, member, highway, .. } = town.build()
    (is_ruling_first, since) = (each(false, true), checkpoint())
    set_peer("smtp", :down)
    if is_ruling_first { rule(member, highway, :from_age(10)) }
    actions.set_younger_limit(office, 1800)
    if not is_ruling_first { rule(member, highway, :from_age(10)) }
    set_peer("smtp", :ok)
    wait(1h)
    (said, ruled) = (paragraphs(letter_to("ann", since)), highway_ruled("unsafe under age 10"))
    if is_ruling_first {
      expect said == [ruled, new_route, since_then, new_limits, until_march_15]
      expect subject_to("ann", since) == about_a_ride
    } else {
      expect said == [new_limits, until_march_15, since_then, ruled, new_route]
      expect subject_to("ann", since) == about_a_ruling
    }
  })
}

test "a letter gives each child's last day, once the office has moved one by telling the family" {
  play(() => {
    Town { office, ada, .. } = town.build()
    _ = add_pupil(office, "Cy Dunn", 7, "Home", parent: "ann")
    set_peer("smtp", :down)
    since = checkpoint()
    actions.set_younger_limit(office, 1800)
    town.wait_until("2027-03-02T10:00:00Z")
    office.send(actions.telling_call(office, ada))
    set_peer("smtp", :ok)
    wait(1h)
    expect paragraphs(letter_to("ann", since))
      == [new_limits, until_march_15, ride_lost("March 16, 2027")]
    expect notices_in(office) == ["2027-03-16", "", "2027-03-15"]
  })
}

// ## The reminder

test "a letter that waited tells another child's ride apart from a cancelled notice" {
  play(() => {
    (office, since) = (town.build().office, checkpoint())
    set_peer("smtp", :down)
    actions.set_younger_limit(office, 1800)
    is_undone = each(false, true)
    if is_undone {
      actions.set_younger_limit(office, 1600)
    } else {
      actions.set_older_limit(office, 1700)
    }

    set_peer("smtp", :ok)
    wait(1h)
    news: List<Text> = [new_limits, until_march_15, since_then, new_limits, ride_gained]
    expect paragraphs(letter_to("ann", since)) == if is_undone { news } else { news + [reminder] }
  })
}

test "there's no reminder of a notice that has ended by the time that the letter goes" {
  play(() => {
    office = town.build().office
    actions.set_younger_limit(office, 1800)
    town.wait_until("2027-03-15T23:00:00Z")
    set_peer("smtp", :down)
    since = checkpoint()
    actions.set_older_limit(office, 1700)
    wait(2h)
    set_peer("smtp", :ok)
    wait(1h)
    expect paragraphs(letter_to("ann", since)) == [new_limits, ride_gained]
  })
}

// ## A child who leaves the address

test "a letter that's waiting says nothing of a child on notice who has since left its address" {
  play(() => {
    Town { office, member, highway, ada, .. } = town.build()
    set_peer("smtp", :down)
    has_other_news = each(false, true)
    if has_other_news {
      rule(member, highway, :any_age)
    } else {
      actions.set_younger_limit(office, 1800)
    }

    if each(false, true) {
      edit_pupil(office, ada, it => { it.parent = none })
    } else {
      actions.remove_pupil(office, ada)
    }

    since = checkpoint()
    set_peer("smtp", :ok)
    wait(1h)
    if has_other_news {
      expect paragraphs(letter_to("ann", since))[1..] == [new_route]
    } else {
      expect since.outgoing_calls("MAIL").is_empty()
    }
  })
}

test "a letter that's left with only a new route is about a walk, and not a ride" {
  play(() => {
    Town { office, highway, ada, ben, .. } = town.build()
    edit_pupil(office, ben, it => { it.age = 12 })
    set_peer("smtp", :down)
    since = checkpoint()
    actions.set_younger_limit(office, 1800)
    actions.close(office, highway)
    actions.remove_pupil(office, ada)
    set_peer("smtp", :ok)
    wait(1h)
    expect paragraphs(letter_to("ann", since)) == [highway_closed, new_route]
    expect subject_to("ann", since) == about_a_walk
  })
}

test "an address that's taken off a walker's record only hears that its challenge is answered" {
  play(() => {
    Town { office, ann, member, highway, ben, .. } = town.build()
    has_challenged = each(false, true)
    if has_challenged { actions.challenge(ann, highway) }
    set_peer("smtp", :down, optional: true)
    rule(member, highway, :from_age(10))
    if each(false, true) {
      edit_pupil(office, ben, it => { it.parent = Email.read("bob@example.com") })
    } else {
      actions.remove_pupil(office, ben)
    }

    since = checkpoint()
    set_peer("smtp", :ok, optional: true)
    wait(1h)
    expect since.outgoing_calls("MAIL").size == if has_challenged { 1 } else { 0 }
    if has_challenged {
      expect paragraphs(letter_to("ann", since)) == [highway_ruled("unsafe under age 10"), answered]
    }
  })
}

test "an address that's replaced hears nothing, though the child's notice is then cancelled" {
  play(() => {
    Town { office, member, home, gate, highway, ada, ben, .. } = town.build()
    actions.remove_pupil(office, ben)
    rule(member, highway, :any_age)
    wait(1m)
    expect notices_in(office) == ["2027-03-15"]
    far = add_corner(office, "Far")
    _ = add_stretch(office, "Far Lane", far, home, 100)
    _ = add_stretch(office, "Far Road", far, gate, 1000)

    since = checkpoint()
    set_peer("smtp", :down)
    rule(member, highway, :from_age(12))
    edit_pupil(office, ada, it => { it.parent = Email.read("bob@example.com") })
    actions.set_younger_limit(office, 1000)
    set_peer("smtp", :ok)
    wait(1h)
    expect letter_to("ann", since) == ""
    expect paragraphs(letter_to("bob", since))
      == [new_record, fresh_notice("March 15, 2027"), since_then, new_limits, ride_gained]
  })
}
