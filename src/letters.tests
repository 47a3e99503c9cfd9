import calls { Edit }
import email { Email }
import server/scenarios { TestClient, checkpoint, set_peer, wait }
import ../share/measures { Walkers }
import ./actions { add_pupil, challenge, close, parent_of, rule, ruling_call }
import ./challenges
import ./directions
import ./mailbox {
  answered, committee_ruled, highway_ruled, letter_to, mail_to, new_limits, new_route, news_for,
  paragraphs, reminder, ride_gained, until_march_15,
}
import ./main { play }
import ./people { invited }
import ./pupils { PupilDetails }
import ./town { Town, notices_in }
import ./village { Village }

with scenarios

test "a ruling is mailed to those who challenged, and to each family whose way changes" {
  play(() => {
    Village { office, mill_lane, .. } = village.build()
    _ = add_pupil(office, "Ada", 7, "Farm", parent: "ann")
    _ = add_pupil(office, "Abe", 7, "Mill", parent: "ann")
    _ = add_pupil(office, "Ben", 7, "Mill", parent: "bo")
    _ = add_pupil(office, "Dee", 8, "Farm", parent: "di")
    challenge(parent_of(office, "cy", "Cal", 7, "Church"), mill_lane)
    (member, _) = invited("mo", :committee)

    since = checkpoint()
    rule(member, mill_lane, :from_age(8))
    wait(1m)
    to_ann = letter_to("ann", since)
    expect to_ann.starts_with(committee_ruled("Mill Lane, from Gate to Mill, unsafe under age 8"))
    expect to_ann.contains(ride_gained) and not to_ann.contains("Ada")
    expect letter_to("bo", since).contains(new_route)
    expect letter_to("cy", since).contains(answered)
    expect letter_to("di", since) == ""

    later = checkpoint()
    rule(member, mill_lane, :any_age)
    wait(1m)
    expect letter_to("ann", later).contains(until_march_15) and letter_to("cy", later) == ""
  })
}

test "one letter tells of one child's ride, another's new route, and the answer to a challenge" {
  play(() => {
    since = checkpoint()
    _ = town.build()
    letters = mail_to("ann", since).filter(it => it.body.contains("ruled"))
    expect letters.size == 1
    expect paragraphs(letters[0].body)
      == [highway_ruled("unsafe under age 12"), ride_gained, new_route, answered]
  })
}

fn add_other_parent(office: TestClient, pupil: Str, name: Str) {
  was = office.send(Server.pupils.details(pupil))
  both = PupilDetails { ..was, other_parent: Email.read("{name}@example.com") }
  _ = office.send(Server.pupils.update(pupil, Edit.of(was, both)))
}

test "both of a child's parents are told, each once, and of all their news" {
  play(() => {
    Village { office, mill_lane, .. } = village.build()

    // Bo challenged, and has a child with a new route both before and after the one who gains a
    // ride.
    challenge(parent_of(office, "bo", "Ben", 7, "Mill"), mill_lane)
    add_other_parent(office, add_pupil(office, "Ada", 7, "Farm", parent: "ann"), "bo")
    add_other_parent(office, add_pupil(office, "Cal", 7, "Mill", parent: "cy"), "bo")
    add_other_parent(office, add_pupil(office, "Dee", 7, "Farm", parent: "di"), "DI")
    (member, _) = invited("mo", :committee)

    for (walkers, news) in [(Walkers.nobody, ride_gained), (Walkers.any_age, until_march_15)] {
      since = checkpoint()
      rule(member, mill_lane, walkers)
      wait(1m)
      for name in ["ann", "bo", "di"] { expect letter_to(name, since).contains(news) }
      expect letter_to("cy", since).contains(new_route)
      expect news_for("bo", since) == [copy news, new_route]
      expect since.outgoing_calls("MAIL").size == 4
    }
  })
}

test "a family is told of a new route that's just as long as the old one" {
  play(() => {
    Village { office, mill, gate, mill_lane, .. } = village.build()
    pond = actions.add_corner(office, "Pond")
    pond_path = actions.add_stretch(office, "Pond Path", mill, pond, 300)
    _ = actions.add_stretch(office, "Pond Road", pond, gate, 400)
    ada = add_pupil(office, "Ada", 7, "Mill", parent: "ann")
    (member, _) = invited("mo", :committee)
    was = office.send(Server.directions.for_pupil(ada))
    (walked, unwalked) = if was.steps[0].id == mill_lane {
      (mill_lane, pond_path)
    } else {
      (pond_path, mill_lane)
    }

    since = checkpoint()
    rule(member, unwalked, :nobody)
    rule(member, unwalked, :any_age)
    wait(1m)
    expect letter_to("ann", since) == ""

    rule(member, walked, :nobody)
    wait(1m)
    now = office.send(Server.directions.for_pupil(ada))
    expect now.steps[0].id == unwalked and now.result == was.result
    expect letter_to("ann", since).contains(new_route)
  })
}

test "a ruling on a stretch that a child never walks leaves their route alone, and isn't mailed" {
  play(() => {
    Village { office, gate, .. } = village.build()
    corners = ["Pond", "Barn", "Well", "Hill"].map(name => actions.add_corner(office, name))
    [pond, barn, well, hill] = corners else panic("there are four")

    // Hill is 500 m from school, both by Barn and by Pond and Well. Nobody takes the bypass.
    bypass = actions.add_stretch(office, "Bypass", gate, pond, 900)
    _ = actions.add_stretch(office, "Barn Road", gate, barn, 300)
    _ = actions.add_stretch(office, "Well Road", gate, well, 100)
    _ = actions.add_stretch(office, "Pond Path", well, pond, 200)
    _ = actions.add_stretch(office, "North Hill", hill, pond, 200)
    _ = actions.add_stretch(office, "South Hill", hill, barn, 200)
    ada = add_pupil(office, "Ada", 7, "Hill", parent: "ann")
    (member, _) = invited("mo", :committee)

    (was, since) = (office.send(Server.directions.for_pupil(ada)), checkpoint())
    rule(member, bypass, :nobody)
    wait(1m)
    expect letter_to("ann", since) == ""
    expect office.send(Server.directions.for_pupil(ada)) == was
  })
}

test "nothing is mailed for a refused ruling, a withdrawn challenge or a child who still rides" {
  play(() => {
    Village { office, farm_track, mill_lane, .. } = village.build()
    (ann, (member, _)) = (parent_of(office, "ann", "Ada", 7, "Farm"), invited("mo", :committee))
    stale = ruling_call(member, farm_track, :nobody)
    close(office, mill_lane)  // This gives Ada a ride, and that's mailed.
    wait(1m)
    since = checkpoint()
    expect member.send(stale) fails e and e.message.starts_with("This case has changed")
    challenge(ann, farm_track)
    ann.send(Server.challenges.withdraw(farm_track, 0))
    rule(member, farm_track, :nobody)
    wait(1m)
    expect since.outgoing_calls("MAIL").is_empty()
  })
}

// ## A ride gained, while another child is on notice

test "a family that gains one ride is reminded that another is ending, and no other family is" {
  play(() => {
    office = town.build().office
    _ = add_pupil(office, "Cy Dunn", 10, "Home", parent: "bob")
    since = checkpoint()
    actions.set_younger_limit(office, 1800)
    wait(1m)
    expect paragraphs(letter_to("ann", since)) == [new_limits, until_march_15]

    later = checkpoint()
    actions.set_older_limit(office, 1700)
    wait(1m)
    expect paragraphs(letter_to("ann", later)) == [new_limits, ride_gained, reminder]
    expect paragraphs(letter_to("bob", later)) == [new_limits, ride_gained]
    expect notices_in(office) == ["2027-03-15", "", ""]
  })
}

test "the reminder doesn't count as telling a family whose notice never arrived" {
  play(() => {
    office = town.build().office
    set_peer("smtp", :status(550))
    actions.set_younger_limit(office, 1800)
    wait(1m)
    set_peer("smtp", :ok)
    since = checkpoint()
    actions.set_older_limit(office, 1700)
    wait(1m)
    expect paragraphs(letter_to("ann", since)) == [new_limits, ride_gained, reminder]
    expect notices_in(office) == ["untold", ""]
  })
}
