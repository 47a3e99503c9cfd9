import test_tabs
import server/scenarios { set_peer, wait }
import ./appeals
import ./main { play }
import ./results
import ./town { Town, notices_in, outcomes }
import ./village { challenge, rule }

with scenarios

test "the period starts at 14 days, and the office sets it from 7 to 90" with test_tabs {
  play(() => {
    Town { office, ann, member, .. } = town.build()
    tab = office.open_tab("/district")
    expect tab.value("Days of notice") == "14"
    for (days, saved) in [(6, 14), (7, 7), (91, 7), (90, 90)] {
      tab.type("Days of notice", "{days}")
      tab.click("Save the period")
      expect tab.is_visible("Enter a number of days from 7 to 90.") == (days != saved)
      expect office.send(Server.notices.period()) == saved
    }

    for days in [6, 91] {
      unchecked = "\{\"change\": \{\"was\": 90, \"now\": {days}}}"
      expect office.post("/_calls/notices/set_period", unchecked).status() == 400
    }

    for other in [ann, member] {
      expect other.send(Server.notices.set_period(Edit.of(90, 7))) fails e and e.kind is :forbidden
    }
  })
}

test "a child whose ride a ruling takes rides on while their family is untold, or until they qualify" {
  play(() => {
    Town { office, ann, member, highway, .. } = town.build()
    set_peer("smtp", :down)
    rule(member, highway, :any_age)
    wait(24h * 20)
    expect outcomes(office) == [:walks(1000), :walks(1000)] and notices_in(office) == ["untold", ""]
    expect ann.send(Server.results.my_children()) == office.send(Server.results.everyone())

    challenge(ann, highway)
    expect member.send(Server.appeals.waiting())[0].walked_by == 1
    rule(member, highway, :from_age(12))
    expect notices_in(office) == ["", ""]
  })
}
