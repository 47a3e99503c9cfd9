import test_tabs { css }
import server/scenarios { kill, start, wait }
import ./account { joined }
import ./actions { add_pupil, challenge, parent_of }
import ./main { play }
import ./stretches
import ./village { Village }

with scenarios

test "a parent challenges a step of their child's route, and later withdraws" with test_tabs {
  play(() => {
    office = village.build().office
    tab = parent_of(office, "ann", "Ada", 7, "Farm").open_tab("/")
    tab.click("See the route for Ada")
    tab.click("Challenge Mill Lane, Mill to Gate")
    tab.type("Main danger", "no_sidewalk")
    tab.type("What have you seen there?", " ")
    tab.click("Send to the committee")
    expect tab.is_visible("Give a reason, in up to 2,000 characters.")
    tab.type("What have you seen there?", "Trucks pass close.")
    tab.click("Send to the committee")
    expect tab.texts(css(".step .badge")) == ["Challenged"]
    expect tab.is_visible("Challenge Farm Track, Farm to Mill")

    tab.click("Home")
    expect tab.texts(css(".challenge .written")) == ["No sidewalk. Trucks pass close."]
    expect tab.is_visible("Waiting for a ruling")
    tab.click("Withdraw the challenge to Mill Lane, Gate to Mill")
    tab.click("Withdraw it")
    expect tab.count(css(".challenge")) == 0
  })
}

test "a challenge is made once, whatever the network does, and outlasts a restart" with test_tabs {
  play(() => {
    Village { office, mill_lane, .. } = village.build()
    ann = parent_of(office, "ann", "Ada", 7, "Farm")
    tab = ann.open_tab("/roads/{mill_lane}")
    tab.click("Challenge Mill Lane, Gate to Mill")
    tab.type("Main danger", "traffic")
    tab.type("What have you seen there?", "Speeding.")
    tab.set_network(each(:lost_request(1), :lost_reply(1), :repeat(5s)))
    tab.click("Send to the committee")
    wait(45s)
    expect tab.is_visible("Challenged") and tab.count(css("dialog")) == 0
    kill()
    start([])
    expect ann.send(Server.challenges.mine()).made.map(it => it.reason) == ["Speeding."]
    expect challenge(ann, mill_lane) fails e
      and e.message == "You've already challenged that stretch."
  })
}

test "someone with no child on the register can't challenge" with test_tabs {
  play(() => {
    Village { office, mill_lane, .. } = village.build()
    stranger = joined("mal")
    expect not stranger.open_tab("/roads/{mill_lane}")
      .is_visible("Challenge Mill Lane, Gate to Mill")
    expect challenge(stranger, mill_lane) fails e and e.kind is :forbidden
    _ = add_pupil(office, "Max", 7, "Farm", parent: "mal")
    expect challenge(stranger, 999) fails e and e.kind is :not_found
    challenge(stranger, mill_lane)
  })
}

test "nobody else sees a challenge as theirs, withdraws it, or removes its stretch" {
  play(() => {
    Village { office, mill_lane, .. } = village.build()
    (ann, bo) =
      (parent_of(office, "ann", "Ada", 7, "Farm"), parent_of(office, "bo", "Ben", 9, "Mill"))
    challenge(ann, mill_lane)
    for other in [bo, copy office] {
      expect other.send(Server.challenges.mine()).made.is_empty()
      expect other.send(Server.challenges.withdraw(mill_lane, 0)) fails e and e.kind is :not_found
    }

    seen = Seen.of(office.send(Server.stretches.details(mill_lane)))
    expect office.send(Server.stretches.remove(mill_lane, seen)) fails e
      and e.message.contains("Close it instead")
  })
}
