import calls { Edit, Seen }
import email { Email }
import server/scenarios { checkpoint, set_peer, wait }
import ../share/limits { Limits, usual_limits }
import ./account { joined }
import ./actions { add_corner, add_pupil, add_stretch, close, edit_pupil, reopen }
import ./directions
import ./mailbox {
  about_a_ride, about_a_walk, fresh_notice, highway_closed, letter_to, mail_to, new_record,
  new_route, office_has, paragraphs, ride_gained, subject_to, until_march_15,
}
import ./main { play }
import ./results
import ./schools
import ./stretches { StretchDetails }
import ./town { Town, notices_in, wait_until }
import ./proposals

with scenarios

test "closing a road gives a ride, reopening it gives notice, and removing the pupil ends that" {
  play(() => {
    Town { office, park_road, ben, .. } = town.build()
    since = checkpoint()
    close(office, park_road)
    wait(1h)
    expect paragraphs(letter_to("ann", since))
      == [office_has("closed a stretch: Park Road, from Park to Gate"), ride_gained]

    later = checkpoint()
    reopen(office, park_road)
    wait(1m)
    expect paragraphs(letter_to("ann", later))
      == [office_has("reopened a stretch: Park Road, from Park to Gate"), until_march_15]
    expect notices_in(office) == ["", "2027-03-15"]

    actions.remove_pupil(office, ben)
    wait(1m)
    expect notices_in(office) == [""] and since.outgoing_calls("MAIL").size == 2
  })
}

table Loss | done: Str {
  new_road | "added a stretch: Cut, from Pond to Gate"
  length   | "changed the length of a stretch: Back Lane, from Home to Park"
  limits   | "changed the limits on walking"
  school   | "moved Hill School"
  home     | "changed a pupil's record"
}

test "each kind of change gives notice, and its letter says which it was, but not of new routes" {
  play(() => {
    Town { office, home, gate, back_lane, ada, .. } = town.build()
    (loss, since) = (Loss.all[each(0..Loss.all.size)], checkpoint())
    match loss {
      :new_road => {
        pond = add_corner(office, "Pond")
        _ = add_stretch(office, "Path", home, pond, 500)
        _ = add_stretch(office, "Cut", pond, gate, 500)
      }
      :length => actions.set_length(office, back_lane, 700)
      :limits => actions.set_younger_limit(office, 1800)
      :school => actions.move_school(office, "Park")
      :home => edit_pupil(office, ada, it => { it.home = "Park" })
    }

    wait(1m)
    expect notices_in(office) == ["2027-03-15", ""]
    expect paragraphs(letter_to("ann", since)) == [office_has(loss.done), until_march_15]
  })
}

test "an edit of several things at once is mailed as a closure or a move, under the new name" {
  play(() => {
    Town { office, park_road, .. } = town.build()
    (is_stretch, since) = (each(true, false), checkpoint())
    if is_stretch {
      actions.edit_stretch(office, park_road, it => {
        (it.road, it.meters, it.is_closed) = ("Park Avenue", 950, true)
      })
    } else {
      actions.move_school(office, "Park", renamed: "Park School")
    }

    wait(1m)
    done = if is_stretch {
      "closed a stretch: Park Avenue, from Park to Gate"
    } else {
      "moved Park School"
    }

    expect paragraphs(letter_to("ann", since))[0] == office_has(done)
  })
}

test "a new year and a removed stretch are mailed too, and a pupil who's added isn't" {
  play(() => {
    Town { office, park_road, .. } = town.build()
    since = checkpoint()
    _ = add_pupil(office, "Cy", 8, "Home", parent: "bo")
    wait(1m)
    expect since.outgoing_calls("MAIL").is_empty()
    actions.start_year(office)
    wait(1m)
    expect paragraphs(letter_to("bo", since))
      == [office_has("started a new school year"), until_march_15]

    later = checkpoint()
    actions.remove_stretch(office, park_road)
    wait(1m)
    expect notices_in(office) == ["", "", ""]
    for name in ["ann", "bo"] {
      expect paragraphs(letter_to(name, later))
        == [office_has("removed a stretch: Park Road, from Park to Gate"), ride_gained]
    }
  })
}

test "other changes leave a notice alone, qualifying cancels it, and a later loss starts another" {
  play(() => {
    Town { office, member, home, highway, ada, .. } = town.build()
    actions.rule(member, highway, :any_age)
    wait_until("2027-03-03T10:00:00Z")
    since = checkpoint()
    actions.set_length(office, highway, 950)
    actions.set_period(office, 7)
    edit_pupil(office, ada, it => {
      (it.name, it.parent, it.other_parent) = ("Addy", none, it.parent)
    })

    is_split = each(false, true)
    road = if is_split {
      office.send(actions.split_call(office, highway, "Mill", home, 400)).0
    } else {
      highway
    }

    wait_until("2027-03-05T10:00:00Z")
    expect notices_in(office) == ["2027-03-15", ""] and since.outgoing_calls("MAIL").is_empty()

    actions.rule(member, road, :from_age(12))
    wait(1h)
    expect notices_in(office) == ["", ""] and letter_to("ann", since).contains(ride_gained)
    actions.rule(member, road, :any_age)
    wait(1m)
    expect notices_in(office) == ["2027-03-12", ""]
  })
}

test "a change, its notice and its letter are saved together, even if the server crashes" {
  set_time_limit(2m)
  play(() => {
    office = town.build().office
    raised = Limits { ..usual_limits, younger: 1800 }
    shown = actions.look(office, :set_limits(raised))
    change = Server.schools.set_limits(Edit.of(usual_limits, raised), shown)
    (officer, since) = (office.with_header("idempotency-key", "the-change"), checkpoint())
    simulate(() => {
      _ = officer.post_call(change)
      wait(2s)
    })

    _ = officer.send(change)
    wait(1h)
    expect notices_in(office) == ["2027-03-15", ""]
    letters = mail_to("ann", since)
    expect not letters.is_empty()
      and letters.all(it => paragraphs(it.body)[1..] == [until_march_15])
  })
}

// ## A stretch that's closed or removed

test "closing the road that a child walks is mailed, but not reopening it or closing another" {
  play(() => {
    Town { office, highway, park_road, ben, .. } = town.build()
    since = checkpoint()
    edit_pupil(office, ben, it => { it.age = 12 })
    was = office.send(Server.stretches.details(highway))
    closed = StretchDetails { ..was, is_closed: true }
    _ = office.send(Server.stretches.update(highway, Edit.of(was, closed)))
    wait(1m)
    expect paragraphs(letter_to("ann", since)) == [highway_closed, new_route]
    expect subject_to("ann", since) == about_a_walk

    later = checkpoint()
    reopen(office, highway)
    close(office, park_road)
    wait(1m)
    expect later.outgoing_calls("MAIL").is_empty()
  })
}

test "removing the road that a child walks is mailed, even if the other way is just as long" {
  play(() => {
    Town { office, home, gate, ben, .. } = town.build()
    (pond, since) = (add_corner(office, "Pond"), checkpoint())
    (path_meters, cut_meters) = each((500, 1200), (1300, 500))
    _ = add_stretch(office, "Path", home, pond, path_meters)
    cut = add_stretch(office, "Cut", pond, gate, cut_meters)
    wait(1m)
    expect town.outcomes(office)
      == [:too_far(path_meters + cut_meters), :walks(path_meters + cut_meters)]
    expect office.send(Server.directions.for_pupil(ben)).steps.any(it => it.id == cut)
    expect since.outgoing_calls("MAIL").is_empty()

    office.send(Server.stretches.remove(cut, Seen.of(office.send(Server.stretches.details(cut)))))
    wait(1m)
    expect paragraphs(letter_to("ann", since))
      == [office_has("removed a stretch: Cut, from Pond to Gate"), new_route]
  })
}

test "a closure's one letter has a ride and then a route, and the look lists only the ride" {
  play(() => {
    Town { office, member, highway, .. } = town.build()
    actions.rule(member, highway, :any_age)
    wait_until("2027-03-16T10:00:00Z")
    since = checkpoint()
    closed = StretchDetails { road: "Highway", meters: 1000, is_closed: true }
    preview = office.send(Server.proposals.preview(:edit_stretch(highway, closed)))
    expect preview.effects.pupils.map(it => it.name) == ["Ada Bell"]
    close(office, highway)
    wait(1m)
    expect paragraphs(letter_to("ann", since))[1..] == [ride_gained, new_route]
    expect subject_to("ann", since) == about_a_ride
  })
}

// ## A change of address

test "a new address is given the notice afresh, never with an earlier last day" {
  play(() => {
    Town { office, ann, ada, .. } = town.build()
    actions.set_period(office, 30)
    edit_pupil(office, ada, it => { it.home = "Park" })
    wait_until("2027-03-05T10:00:00Z")
    expect notices_in(office) == ["2027-03-31", ""]

    (days, last_day, in_words) = each((7, "2027-03-31", "March 31"), (30, "2027-04-04", "April 4"))
    actions.set_period(office, days)
    set_peer("smtp", :down)
    since = checkpoint()
    edit_pupil(office, ada, it => { it.parent = Email.read("bob@example.com") })
    expect notices_in(office) == ["untold", ""]
    set_peer("smtp", :ok)
    wait(1m)
    expect paragraphs(letter_to("bob", since)) == [new_record, fresh_notice("{in_words}, 2027")]
    expect notices_in(office) == [copy last_day, ""] and letter_to("ann", since) == ""
    expect ann.send(Server.results.my_children()).map(it => it.name) == ["Ben Bell"]
    expect ann.send(Server.directions.for_pupil(ada)) fails e and e.kind is :not_found
    expect joined("bob").send(Server.results.my_children())[0].notice is not none
  })
}

test "a new address hears once of a ride that the same edit takes or gives, and not of an ended notice" {
  play(() => {
    Town { office, ada, .. } = town.build()
    for (name, home, news) in [
      ("bob", "Park", until_march_15[..]),
      ("cy", "Home", ride_gained),
      ("di", "Park", until_march_15),
    ] {
      since = checkpoint()
      edit_pupil(office, ada, it => {
        (it.home, it.parent) = (home, Email.read("{name}@example.com"))
      })

      wait(1m)
      expect paragraphs(letter_to(name, since))[1..] == [news]
      expect since.outgoing_calls("MAIL").size == 1
    }

    wait_until("2027-03-16T00:00:00.100Z")
    since = checkpoint()
    edit_pupil(office, ada, it => { it.parent = Email.read("eve@example.com") })
    wait(1m)
    expect notices_in(office) == ["", ""] and since.outgoing_calls("MAIL").is_empty()
  })
}
