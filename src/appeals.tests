import test_tabs { css }
import server/scenarios { wait }
import ./actions { add_pupil, challenge, parent_of }
import ./main { play }
import ./people { invited }
import ./road_map
import ./village { Village }

with scenarios

test "a case has just the pupils whose walk depends on the stretch, and both of their results" {
  play(() => {
    Village { office, mill_lane, farm_track, .. } = village.build()
    _ = add_pupil(office, "Ada", 7, "Farm")
    _ = add_pupil(office, "Ben", 10, "Mill")
    _ = add_pupil(office, "Cal", 7, "Church")
    (member, _) = invited("mo", :committee)

    lane = member.send(Server.appeals.case_for(mill_lane)).dependents
    expect lane.map(it => (it.pupil.name, it.stake)) == [
      ("Ada", Stake { age: 7, if_allowed: :walks(1600), if_barred: :too_far(2300) }),
      ("Ben", Stake { age: 10, if_allowed: :walks(700), if_barred: :walks(1400) }),
    ]

    track = member.send(Server.appeals.case_for(farm_track)).dependents
    expect track.map(it => it.stake.if_barred) == [:no_safe_walk]
  })
}

test "the queue starts with the longest wait, and counts only the children who are on foot" {
  play(() => {
    Village { office, farm, mill_lane, high_street, .. } = village.build()
    _ = actions.add_stretch(office, "Far Road", actions.add_corner(office, "Far"), farm, 5000)
    (ann, bo) =
      (parent_of(office, "ann", "Ada", 7, "Farm"), parent_of(office, "bo", "Ben", 9, "Far"))
    challenge(bo, high_street)
    wait(1h)
    challenge(ann, mill_lane)
    challenge(bo, mill_lane)

    queue = office.send(Server.appeals.waiting())
    expect queue.map(it => (it.stretch.road, it.challenges, it.walked_by))
      == [("High Street", 1, 0), ("Mill Lane", 2, 1)]
    expect ann.send(Server.appeals.waiting()) fails e and e.kind is :forbidden
    expect ann.send(Server.appeals.case_for(mill_lane)) fails e and e.kind is :forbidden
  })
}

test "the queue shows what's waiting, and a parent then reads the answer" with test_tabs {
  play(() => {
    Village { office, mill_lane, high_street, .. } = village.build()
    (ann, bo) =
      (parent_of(office, "ann", "Ada", 7, "Farm"), parent_of(office, "bo", "Ben", 9, "Church"))
    challenge(ann, mill_lane)
    challenge(bo, mill_lane)
    (member, _) = invited("mo", :committee)
    tab = member.open_tab("/appeals")
    expect tab.texts(css(".appeal h3")) == ["Mill Lane"]
    expect tab.texts(css(".excerpt")) == ["No sidewalk. It has no sidewalk."]
    expect tab.is_visible("2 challenges") and tab.is_visible("1 child walks it today")

    actions.rule(member, mill_lane, :from_age(8))
    expect scenarios.becomes_true(
      15s,
      () => tab.is_visible("No challenge is waiting for a ruling."),
    )
    expect tab.texts(css(".rulings .badge")) == ["Age 8 and up"]
    home = ann.open_tab("/")
    expect home.texts(css(".challenge .ruling strong")) == ["Unsafe under age 8"]
    expect not home.is_visible("Waiting for a ruling")
      and not home.has_text(css(".challenge"), "Withdraw")

    actions.rule(member, high_street, :nobody)
    tab.reload()
    expect tab.texts(css(".rulings a")) == ["High Street", "Mill Lane"]

    actions.rule(member, mill_lane, :any_age)
    home.visit("/roads/{mill_lane}")
    expect home.texts(css(".history .ruling strong"))
      == ["Safe at any age", "Unsafe under age 8 (since replaced)"]
  })
}

test "evidence that differs in any one part has another fingerprint" (
  one: Evidence,
  other: Evidence,
) {
  mixed = each(
    Evidence { ..one, stretch: other.stretch },
    Evidence { ..one, rulings_made: other.rulings_made },
    Evidence { ..one, challenges: other.challenges },
    Evidence { ..one, stakes: other.stakes },
  )
  expect (digest(mixed) == digest(one)) == (mixed == one)
}

test "a parent who writes all they can against every stretch doesn't swell the queue" {
  play(() => {
    office = village.build().office
    ann = parent_of(office, "ann", "Ada", 7, "Farm")
    for stretch in ann.send(Server.road_map.whole()).stretches {
      challenge(ann, stretch.id, reason: "🚸".repeat(2000))
    }

    expect office.post_call(Server.appeals.waiting()).body.size < 8000
    expect office.send(Server.appeals.waiting())[0].oldest.opening == "🚸".repeat(200) + "…"
  })
}

type Parents = Int where 1 <= it <= 12
type Length = Int where 1 <= it <= 2000

test "a stretch takes under 2 KB of the queue, however many challenge it and whatever they write" (
  parents: Parents,
  letter: Char,
  length: Length,
) {
  set_time_limit(2m)
  play(() => {
    Village { office, mill_lane, .. } = village.build()
    reason: Text = "!" + "{letter}".repeat(length - 1)
    for n in 0..parents {
      challenge(parent_of(office, "parent{n}", "Pupil", 7, "Farm"), mill_lane, reason: reason)
    }

    expect office.post_call(Server.appeals.waiting()).body.size < 2000
    expect office.send(Server.appeals.case_for(mill_lane)).challenges.map(it => it.reason)
      == List.filled(parents, reason)
  })
}
