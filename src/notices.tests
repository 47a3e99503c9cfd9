import test_tabs
import server/scenarios
import ./main { play }
import ./town { Town }

with scenarios

test "the period starts at 14 days, and the office sets it from 7 to 90" with test_tabs {
  play(() => {
    Town { office, ann, member, .. } = town.build()
    tab = office.open_tab("/district")
    expect tab.value("Days of notice") == "14"
    for (days, saved) in [(6, 14), (7, 7), (91, 7), (90, 90)] {
      tab.type("Days of notice", "{days}")
      tab.click("Save the period")
      expect tab.is_visible("Enter a number of days from 7 to 90.") == (days != saved)
      expect office.send(Server.notices.period()) == saved
    }

    for days in [6, 91] {
      unchecked = "\{\"change\": \{\"was\": 90, \"now\": {days}}}"
      expect office.post("/_calls/notices/set_period", unchecked).status() == 400
    }

    for other in [ann, member] {
      expect other.send(Server.notices.set_period(Edit.of(90, 7))) fails e and e.kind is :forbidden
    }
  })
}
