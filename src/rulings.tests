import calls { Edit }
import tasks
import test_tabs { BrowserTab, css }
import server/scenarios { TestClient, checkpoint, kill, start, wait }
import ./actions { add_pupil, challenge, close, parent_of, reopen, rule, ruling_call }
import ./challenges
import ./main { play }
import ./pasting
import ./people { invited }
import ./screens { table_rows }
import ./town { Town, outcomes }
import ./schools
import ./village { Village }

with scenarios

test "a ruling applies to every pupil under the age, whoever challenged, and outlasts a restart" {
  play(() => {
    Village { office, mill_lane, .. } = village.build()
    ann = parent_of(office, "ann", "Ada", 7, "Mill")
    _ = add_pupil(office, "Ben", 7, "Farm")
    _ = add_pupil(office, "Cal", 8, "Farm")
    challenge(ann, mill_lane)
    (member, _) = invited("mo", :committee)
    rule(member, mill_lane, :from_age(8))
    kill()
    start([])
    expect outcomes(office) == [:walks(1400), :too_far(2300), :walks(1600)]
    expect office.send(Server.appeals.waiting()).is_empty()
    expect ann.send(Server.challenges.mine()).made[0].answer?.walkers == some(:from_age(8))

    // A pupil who's added afterward is covered too.
    _ = add_pupil(office, "Dee", 5, "Farm")
    expect outcomes(office)[3] == :too_far(2300)
  })
}

test "a later ruling replaces an earlier one, and both stay on record" {
  play(() => {
    Village { office, farm_track, .. } = village.build()
    (ann, (member, _)) = (parent_of(office, "ann", "Ada", 7, "Farm"), invited("mo", :committee))
    challenge(ann, farm_track)
    rule(member, farm_track, :nobody)
    expect outcomes(office) == [:no_safe_walk]
    expect challenge(ann, farm_track) fails e and e.message.contains("already ruled unsafe")
    expect ann.send(Server.challenges.withdraw(farm_track, 0)) fails e
      and e.message.contains("already ruled")

    rule(member, farm_track, :any_age)
    expect outcomes(office) == [:walks(1600)]
    expect ann.send(Server.rulings.on_stretch(farm_track)).map(it => it.walkers)
      == [:any_age, :nobody]
    expect ann.send(Server.challenges.make(farm_track, Seen.of(1), :other, "Late.")) fails e
      and e.message.starts_with("The committee has just ruled")
    challenge(ann, farm_track)
    expect ann.send(Server.challenges.mine()).made.map(it => it.answer?.walkers)
      == [none, some(:nobody)]
  })
}

test "the office can't undo a ruling by editing, reopening or removing its stretch" {
  play(() => {
    Village { office, farm_track, .. } = village.build()
    _ = add_pupil(office, "Ada", 7, "Farm")
    rule(invited("mo", :committee).0, farm_track, :nobody)
    opened = office.send(Server.stretches.details(farm_track))
    close(office, farm_track)
    closed = office.send(Server.stretches.details(farm_track))
    _ = office.send(Server.stretches.update(farm_track, Edit.of(closed, opened)))
    expect office.send(Server.stretches.remove(farm_track, Seen.of(opened))) fails e
      and e.kind is :invalid
    expect outcomes(office) == [:no_safe_walk]
  })
}

test "a ruling on a closed stretch isn't eased until it reopens, and the case shows who'd lose" {
  play(() => {
    Town { office, member, highway, .. } = town.build()
    close(office, highway)
    for eased in [Walkers.any_age, :from_age(11)] {
      expect rule(member, highway, eased) fails e and e.message.contains("has to reopen it")
    }

    rule(member, highway, :from_age(12))
    rule(member, highway, :from_age(14))
    reopen(office, highway)
    expect outcomes(office) == [:too_far(1800), :walks(1800)]

    ada = member.send(Server.appeals.case_for(highway)).dependents[0]
    expect ada.pupil.name == "Ada Bell" and ada.stake.under(:any_age) == :walks(1000)
    rule(member, highway, :any_age)
    expect outcomes(office) == [:walks(1000), :walks(1000)]
  })
}

test "only a committee member rules, and not on their own challenge" {
  play(() => {
    Village { office, mill_lane, farm_track, .. } = village.build()
    (member, _) = invited("mo", :committee)
    for other in [invited("ann").0, invited("olly", :officer).0, copy office] {
      expect other.send(ruling_call(member, mill_lane, :nobody)) fails e and e.kind is :forbidden
    }

    _ = add_pupil(office, "Max", 7, "Farm", parent: "mo")
    challenge(member, mill_lane)
    expect rule(member, mill_lane, :nobody) fails e
      and e.message.contains("another member has to rule")
    rule(member, farm_track, :from_age(6))
    rule(invited("nell", :committee).0, mill_lane, :nobody)
  })
}

type Meanwhile =
  | new_pupil
  | detour_closed
  | limit_raised
  | new_challenge
  | other_ruling
  | same_ruling

test "a ruling is refused if its effects or its challenges have changed since they were read" {
  play(() => {
    Village { office, mill_lane, high_street, .. } = village.build()
    (ann, (member, _)) = (parent_of(office, "ann", "Ada", 7, "Farm"), invited("mo", :committee))
    prepared = ruling_call(member, mill_lane, :nobody)
    match Meanwhile.all[each(0..Meanwhile.all.size)] {
      :new_pupil => _ = add_pupil(office, "Ben", 7, "Farm")
      :detour_closed => close(office, high_street)
      :limit_raised => {
        was = office.send(Server.schools.walking_limits())
        var raised = copy was
        raised.younger = 2500
        _ = office.send(Server.schools.set_limits(Edit.of(was, raised)))
      }
      :new_challenge => challenge(ann, mill_lane)
      :other_ruling => rule(member, high_street, :nobody)
      :same_ruling => rule(member, mill_lane, :any_age)
    }

    expect member.send(prepared) fails e and e.message.starts_with("This case has changed")
    rule(member, mill_lane, :nobody)
  })
}

test "a change that makes no difference to a case doesn't hold up its ruling" {
  play(() => {
    Village { office, mill_lane, .. } = village.build()
    (member, _) = invited("mo", :committee)
    prepared = ruling_call(member, mill_lane, :nobody)
    _ = add_pupil(office, "Cal", 7, "Church")
    member.send(prepared)
  })
}

test "when three members rule at once, just one ruling is made" {
  play(() => {
    Village { office, mill_lane, .. } = village.build()
    members = ["mo", "nell", "otto"].map(name => invited(name, :committee).0)
    prepared = [6, 8, 10].map(age => ruling_call(office, mill_lane, :from_age(age)))
    replies = simulate(only: [], () => tasks.map_index(3, i => members[i].post_call(prepared[i])))
    winner = replies.find_where(reply => reply.status() == 200) else panic("one succeeds")
    expect replies.count(reply => reply.status() == 200) == 1
    expect office.send(Server.rulings.on_stretch(mill_lane)).map(it => it.walkers)
      == [:from_age(6 + 2 * winner)]
  })
}

test "a ruling that races a challenge and a new pupil is made before both, or not at all" {
  set_time_limit(2m)
  play(() => {
    Village { office, mill_lane, .. } = village.build()
    (ann, (member, _)) = (parent_of(office, "ann", "Ada", 7, "Church"), invited("mo", :committee))
    racing = [
      member.new_call(ruling_call(member, mill_lane, :from_age(8))),
      ann.new_call(Server.challenges.make(mill_lane, Seen.of(0), :traffic, "Speeding.")),
      office.new_call(Server.pasting.save("Ben,7,Farm,Village School,bo@example.com")),
    ]

    since = checkpoint()
    replies = simulate(only: [], () => tasks.map_index(3, i => racing[i].send()))
    statuses = replies.map(reply => reply.status())
    wait(1m)
    if statuses[0] == 200 {
      expect statuses == [200, 400, 200] and replies[1].contains("The committee has just ruled")
      expect outcomes(office) == [:walks(800), :too_far(2300)]
      expect ann.send(Server.challenges.mine()).made.is_empty()
    } else {
      expect statuses == [400, 200, 200] and replies[0].contains("This case has changed")
      expect outcomes(office) == [:walks(800), :walks(1600)]
      expect ann.send(Server.challenges.mine()).made.map(it => it.answer is none) == [true]
    }

    // A letter would mean that the ruling had reached a challenge or a pupil that it wasn't shown.
    expect since.outgoing_calls("MAIL").is_empty()
  })
}

test "a ruling is saved once and whole, even if the server crashes or its disk fails" {
  set_time_limit(2m)
  play(() => {
    Village { office, mill_lane, .. } = village.build()
    _ = add_pupil(office, "Ada", 7, "Farm")
    member = invited("mo", :committee).0.with_header("idempotency-key", "the-ruling")
    prepared = ruling_call(office, mill_lane, :nobody)
    _ = simulate(() => member.post_call(prepared))
    member.send(prepared)
    expect office.send(Server.rulings.on_stretch(mill_lane)).size == 1
    expect outcomes(office) == [:too_far(2300)]
  })
}

// ## Through the page

// Without Mill Lane, Farm is 2,300 m from school and Mill is 1,400 m. Eve never uses it.
fn add_five_pupils(office: TestClient) {
  _ = add_pupil(office, "Ada", 6, "Farm")
  _ = add_pupil(office, "Ben", 8, "Farm")
  _ = add_pupil(office, "Cal", 7, "Mill")
  _ = add_pupil(office, "Dee", 10, "Farm")
  _ = add_pupil(office, "Eve", 6, "Church")
}

fn choose(tab: BrowserTab, label: Str) { tab.click(css(".rung strong", text: label)) }

test "a member sees who each age would give a ride, and then rules" with test_tabs {
  play(() => {
    Village { office, mill_lane, .. } = village.build()
    add_five_pupils(office)
    tab = invited("mo", :committee).0.open_tab("/appeals/{mill_lane}")
    bars = tab.texts(css(".rung .column"))
    expect bars[..4].all(it => it == "")
      and bars[4..6] == ["+1", "+1"]
      and bars[6..].all(it => it == "+2")

    expect tab.count(css(".bar[style*='28px']")) == 2
      and tab.count(css(".bar[style*='56px']")) == 14

    choose(tab, "8")
    expect tab.texts(css(".rung:has(.today:not(:empty)) strong")) == ["Any"]
    expect tab.texts(css(".stats dd")) == ["1", "0", "1", "0"]
    expect tab.texts(css(".home-count")) == ["+1"]
    expect table_rows(tab, columns: 6) == [
      "Ada | 6 | Farm | Walks 1,600 m | Bus, 2,300 m is too far | Gains a ride",
      "Cal | 7 | Mill | Walks 700 m | Walks 1,400 m | Walks farther",
      "Ben | 8 | Farm | Walks 1,600 m | Walks 1,600 m | No change",
      "Dee | 10 | Farm | Walks 1,600 m | Walks 1,600 m | No change",
    ]

    tab.type("Your reasons", "There's no verge.")
    tab.click("Rule")
    expect tab.is_visible("Rule Mill Lane unsafe under age 8?")
    expect tab.has_text(css("dialog"), "1 pupil gains a ride, and 0 lose one.")
    tab.click("Make the ruling")
    expect tab.address() == "/roads/{mill_lane}" and tab.texts(css(".sign text")) == ["8+"]
    expect outcomes(office)
      == [:too_far(2300), :walks(1600), :walks(1400), :walks(1600), :walks(800)]
  })
}

test "a member sees who would lose a ride if a ruling were eased" with test_tabs {
  play(() => {
    Village { office, mill_lane, .. } = village.build()
    add_five_pupils(office)
    (member, _) = invited("mo", :committee)
    rule(member, mill_lane, :nobody)
    tab = member.open_tab("/appeals/{mill_lane}")
    choose(tab, "7")
    expect tab.texts(css(".stats dd")) == ["0", "1", "0", "2"]
    expect tab.texts(css(".home-count.loses")) == ["−1"]
      and tab.texts(css(".rung .column"))[0] == "−2"
    expect table_rows(tab, columns: 6)[0]
      == "Ben | 8 | Farm | Bus, 2,300 m is too far | Walks 1,600 m | Loses a ride"
  })
}

test "a member is stopped once if the case changes while they confirm" with test_tabs {
  play(() => {
    Village { office, mill_lane, .. } = village.build()
    tab = invited("mo", :committee).0.open_tab("/appeals/{mill_lane}")
    expect tab.is_visible("No pupil's walk depends on this stretch.")
    choose(tab, "None")
    tab.type("Your reasons", "There's no verge.")
    tab.click("Rule")
    _ = add_pupil(office, "Ada", 6, "Farm")
    scenarios.wait(each(0s, 20s))  // The page may or may not have heard of her.
    tab.click("Make the ruling")
    expect tab.has_text(css("body"), "changed since") and outcomes(office) == [:walks(1600)]
    expect tab.is_visible("1 pupil gains a ride, and 0 lose one.")
    tab.click("Rule")
    tab.click("Make the ruling")
    expect outcomes(office) == [:too_far(2300)]
  })
}

test "the case for a closed stretch says that it has to reopen before it's eased" with test_tabs {
  play(() => {
    Town { office, member, highway, .. } = town.build()
    close(office, highway)
    tab = member.open_tab("/appeals/{highway}")
    expect tab.has_text(css(".alert"), "The office has to reopen it before more ages are allowed")
    for (label, is_eased) in [("Any", true), ("12", false), ("None", false), ("11", true)] {
      choose(tab, label)
      expect tab.is_disabled("Rule") == is_eased
      expect tab.has_text(css(".ruling-form"), "the office has to reopen it first") == is_eased
    }

    reopen(office, highway)
    expect scenarios.becomes_true(15s, () => not tab.is_disabled("Rule"))
    choose(tab, "Any")
    expect tab.is_visible("0 pupils gain a ride, and 1 loses one.")
  })
}

test "the office can try each age, but is offered no ruling" with test_tabs {
  play(() => {
    Village { office, mill_lane, .. } = village.build()
    challenge(parent_of(office, "ann", "Ada", 7, "Farm"), mill_lane, reason: "Trucks pass close.")
    tab = office.open_tab("/appeals/{mill_lane}")
    expect tab.texts(css(".submission .written")) == ["Trucks pass close."]
    expect tab.is_visible("Only a committee member can rule on a stretch.")
      and not tab.is_visible("Rule")
  })
}
