import tasks
import test_tabs { css }
import server/scenarios { TestClient, checkpoint, kill, start, wait }
import ../share/measures { Walkers }
import ./actions {
  add_corner, add_pupil, add_stretch, challenge, close, rule, ruling_call, split_call,
}
import ./appeals
import ./challenges
import ./main { play }
import ./people { invited }
import ./rulings
import ./town { Town, outcomes }

with scenarios

// Each stretch of Highway, with its ends.
fn highways(client: TestClient) -> List<(Text, Int, Walkers)> {
  stretches = client.send(Server.road_map.whole()).stretches.filter(it => it.road == "Highway")
  stretches.map(it => ("{it.from.name} to {it.to.name}", it.meters, it.walkers))
}

fn list_cy_and_dee(office: TestClient) {
  _ = add_pupil(office, "Cy", 6, "Mill")
  _ = add_pupil(office, "Dee", 12, "Mill")
}

test "both halves keep the ruling, nobody's result changes, and it all outlasts a restart" {
  play(() => {
    Town { office, ann, home, highway, .. } = town.build()
    (officer, _) = invited("olly", :officer)
    (ruling, since) = (ann.send(Server.rulings.on_stretch(highway))[0], checkpoint())
    (first, second) = officer.send(split_call(officer, highway, "Mill", home, 400))
    wait(1m)
    expect since.outgoing_calls("MAIL").is_empty()
    expect outcomes(office) == [:too_far(1800), :walks(1800)]
    list_cy_and_dee(office)
    if each(false, true) {
      kill()
      start([])
    }

    expect outcomes(office) == [:too_far(1800), :walks(1800), :no_safe_walk, :walks(600)]
    expect highways(ann)
      == [("Home to Mill", 400, :from_age(12)), ("Mill to Gate", 600, :from_age(12))]
    for half in [first, second] {
      stretch = ann.send(Server.road_map.one_stretch(half))
      expect ann.send(Server.rulings.on_stretch(half))
        == [rulings.PublicRuling { ..ruling, stretch }]
      seen = Seen.of(office.send(Server.stretches.details(half)))
      expect office.send(Server.stretches.remove(half, seen)) fails e
        and e.message.contains("stays on record")
    }

    // Home is drawn at (100, 100), and Gate at (900, 300).
    mill = ann.send(Server.road_map.one_stretch(first)).to
    expect (mill.x, mill.y) == (420, 180)
    expect ann.send(Server.rulings.in_force()).map(it => it.stretch.id).sorted() == [first, second]
    expect ann.send(Server.challenges.mine()).made.map(it => it.answer) == [some(ruling)]
  })
}

test "each half is then challenged, ruled on, closed and split by itself" {
  play(() => {
    Town { office, ann, member, home, gate, highway, .. } = town.build()
    (first, second) = office.send(split_call(office, highway, "Mill", home, 400))
    list_cy_and_dee(office)
    challenge(ann, first)
    case = member.send(Server.appeals.case_for(second))
    losers = case.dependents.filter(it => {
      it.pupil.outcome.qualifies() and not it.stake.under(:any_age).qualifies()
    })

    expect losers.map(it => it.pupil.name) == ["Cy"]
    expect case.challenges.map(it => (it.parent, it.is_waiting)) == [("ann", false)]
    rule(member, second, :any_age)
    expect outcomes(office) == [:too_far(1800), :walks(1800), :walks(600), :walks(600)]
    expect office.send(Server.appeals.waiting()).map(it => it.stretch.id) == [first]

    close(office, first)
    (third, fourth) = office.send(split_call(office, second, "Pond", gate, 100))
    expect highways(ann) == [
      ("Home to Mill", 400, :from_age(12)),
      ("Mill to Pond", 500, :any_age),
      ("Pond to Gate", 100, :any_age),
    ]

    expect outcomes(office) == [:too_far(1800), :walks(1800), :walks(600), :walks(600)]
    expect ann.send(Server.rulings.on_stretch(fourth)).map(it => it.walkers)
      == [:any_age, :from_age(12)]
    expect ann.send(Server.challenges.mine()).made.map(it => it.parts.map(part => part.id))
      == [[], [first, third, fourth]]
  })
}

test "a split that's refused leaves no corner behind" {
  play(() => {
    Town { office, ann, member, home, gate, park, highway, .. } = town.build()
    was = office.send(Server.road_map.whole())
    for distance in [0, 1000, -1, Int.max_value()] {
      expect office.send(split_call(office, highway, "Mill", home, distance)) fails e
        and e.message == "This stretch is 1,000 m long, and each part has to be at least 1 m."
    }

    expect office.send(split_call(office, highway, "park", home, 400)) fails e
      and e.message == "Another corner has that name."
    expect office.send(split_call(office, highway, "Mill", park, 400)) fails e
      and e.message == "Choose one of this stretch's ends."
    splitting = split_call(office, highway, "Mill", gate, 999)
    for other in [member, copy ann] {
      expect other.send(splitting) fails e and e.kind is :forbidden
    }

    challenge(ann, highway)
    expect office.send(splitting) fails e and e.message.starts_with("A challenge is waiting")
    expect office.send(Server.road_map.whole()) == was

    ann.send(Server.challenges.withdraw(highway, 1))
    _ = office.send(splitting)
    expect highways(ann)
      == [("Home to Mill", 1, :from_age(12)), ("Mill to Gate", 999, :from_age(12))]
  })
}

test "the halves of a closed stretch are closed, and what was meant for the whole is refused" {
  play(() => {
    Town { office, ann, member, home, highway, .. } = town.build()
    seen = Seen.of(member.send(Server.appeals.case_for(highway)).fingerprint)
    while_open = split_call(office, highway, "Mill", home, 400)
    close(office, highway)
    expect office.send(while_open) fails e and e.code == "changed_elsewhere"
    (first, second) = office.send(split_call(office, highway, "Mill", home, 400))
    for half in [first, second] {
      expect ann.send(Server.road_map.one_stretch(half)).is_closed
      expect member.send(Server.rulings.make(half, seen, :nobody, "Why.")) fails e
        and e.message.starts_with("This case has changed")
    }

    expect member.send(Server.rulings.make(highway, seen, :nobody, "Why.")) fails e
      and e.message.starts_with("That stretch has been split")
    expect ann.send(Server.challenges.make(highway, Seen.of(1), :traffic, "Speeding.")) fails e
      and e.message.starts_with("That stretch has been split")
    expect ann.send(Server.challenges.withdraw(highway, 0)) fails e
      and e.message.contains("already ruled")
  })
}

test "the office takes back a half that it listed by hand, and then splits" {
  play(() => {
    Town { office, home, highway, .. } = town.build()
    mill = add_corner(office, "Mill")
    by_hand = add_stretch(office, "Highway", home, mill, 400)
    seen = Seen.of(office.send(Server.stretches.details(by_hand)))
    office.send(Server.stretches.remove(by_hand, seen))
    office.send(Server.corners.remove(mill, Seen.of(CornerDetails { name: "Mill", x: 0, y: 0 })))
    _ = office.send(split_call(office, highway, "Mill", home, 400))
    expect highways(office)
      == [("Home to Mill", 400, :from_age(12)), ("Mill to Gate", 600, :from_age(12))]
  })
}

test "a stretch that was ruled on isn't listed again, however often it has been split" {
  play(() => {
    Town { office, home, gate, highway, .. } = town.build()
    (_, second) = office.send(split_call(office, highway, "Mill", home, 400))
    _ = office.send(split_call(office, second, "Pond", gate, 100))
    expect add_stretch(office, "highway", gate, home, 1000) fails e
      and e.message.contains("is still on the map in parts")
    expect outcomes(office) == [:too_far(1800), :walks(1800)]

    _ = add_stretch(office, "Footpath", home, gate, 1100)
    expect outcomes(office) == [:walks(1100), :walks(1100)]
  })
}

test "when a split, a ruling and a challenge race, none is lost or lands on a half" {
  set_time_limit(2m)
  play(() => {
    Town { office, ann, member, home, highway, .. } = town.build()
    racing = [
      office.new_call(split_call(office, highway, "Mill", home, 400)),
      member.new_call(ruling_call(member, highway, :nobody)),
      ann.new_call(Server.challenges.make(highway, Seen.of(1), :traffic, "Speeding.")),
    ]

    replies = simulate(only: [], () => tasks.map_index(3, i => racing[i].send()))
    [is_split, is_ruled, is_challenged] =
      replies.map(reply => reply.status() == 200) else panic("there are three")
    expect is_challenged == not (is_split or is_ruled) and is_split != is_challenged
    expect office.send(Server.appeals.waiting()).size == if is_challenged { 1 } else { 0 }
    walkers: Walkers = if is_ruled { :nobody } else { :from_age(12) }
    expect highways(ann).map(it => it.2) == List.filled(if is_split { 2 } else { 1 }, walkers)
  })
}

// ## Through the page

test "the office is told to split a stretch, and does so from its screen" with test_tabs {
  play(() => {
    Town { office, ann, member, home, gate, highway, .. } = town.build()
    _ = add_stretch(office, "Highway", home, add_corner(office, "Pond"), 400)
    tab = office.open_tab("/roads")
    tab.click("Add a stretch")
    tab.type("Road", "highway")
    tab.type("From", "Pond")
    tab.type("To", "Gate")
    tab.type("Length in meters", "600")
    tab.click("Add")
    expect tab.has_text(css("dialog"), "To put a corner along it, split that stretch.")
    for other in [ann, member] {
      expect not other.open_tab("/roads/{highway}").is_visible("Split")
    }

    tab.visit("/roads/{highway}")
    tab.click("Split")
    tab.type("New corner's name", "Mill")
    tab.type("Distance in meters", "1000")
    tab.type("Measured from", "{gate}")
    tab.click("Split it")
    expect tab.is_visible("This stretch is 1,000 m long, and each part has to be at least 1 m.")
    tab.type("Distance in meters", "600")
    tab.click("Split it")
    expect tab.is_visible("Home to Mill · 400 m") and tab.count(css("dialog")) == 0
    expect tab.texts(css(".sign text")) == ["12+", "12+"]
    expect tab.texts(css(".history .ruling strong")) == ["Unsafe under age 12"]
    expect tab.texts(css(".history .ruling .written")) == ["We walked it ourselves."]
    expect tab.texts(css(".history .ruling small")) == ["mo · Mar 1, 2027"]
  })
}

test "a parent still reads their answer, and sees how each part stands now" with test_tabs {
  play(() => {
    Town { office, ann, member, home, highway, .. } = town.build()
    (first, second) = office.send(split_call(office, highway, "Mill", home, 400))
    tab = ann.open_tab("/")
    answer = css(".challenge .ruling strong")
    expect tab.texts(answer) == ["Unsafe under age 12"]
    expect tab.texts(css(".challenge a")) == ["Highway, Home to Mill", "Highway, Mill to Gate"]

    rule(member, second, :any_age)
    tab.reload()
    expect tab.texts(answer) == ["Unsafe under age 12 (since replaced in part)"]
    expect tab.texts(css(".parts .badge")) == ["Age 12 and up", "Any age"]

    rule(member, first, :nobody)
    tab.click("Highway, Mill to Gate")
    expect tab.address() == "/roads/{second}"
    expect tab.texts(answer) == ["Unsafe under age 12 (since replaced)"]
    expect tab.is_visible("Challenge Highway, Mill to Gate")
  })
}
