import test_tabs { css }
import server/scenarios
import ./actions { add_pupil }
import ./main { play }
import ./people { invited }
import ./town { Town }
import ./village { Village }

with scenarios

test "a new year ages everyone once, and a child who outgrows a ruling loses their ride"
    with test_tabs {
  play(() => {
    Village { office, mill_lane, .. } = village.build()
    for age in [5, 6, 10] { _ = add_pupil(office, "Pupil", age, "Farm") }
    actions.rule(invited("mo", :committee).0, mill_lane, :from_age(7))
    read_by_another = Seen.of(office.send(Server.school_year.forecast()).last_started)
    tab = office.open_tab("/district")
    expect tab.texts(css(".next-year")) == ["0 pupils would gain a ride, and 1 would lose one."]
    expect tab.screen().contains("move those who change school by pasting their rows")
    tab.click("Start a new year")
    tab.click("Add a year")
    tab.click("Confirm the change")
    expect office.send(Server.school_year.start(read_by_another)) fails e
      and e.code == "changed_elsewhere"
    expect office.send(Server.results.everyone()).map(it => (it.age, it.outcome.qualifies()))
      == [(6, true), (7, false), (11, false)]
  })
}

test "nobody is aged while one pupil is too old to stay" {
  play(() => {
    office = village.build().office
    _ = add_pupil(office, "Ada", 7, "Farm")
    _ = add_pupil(office, "Zed", 21, "Farm")
    starting =
      Server.school_year.start(Seen.of(office.send(Server.school_year.forecast()).last_started))
    expect office.send(starting) fails e
      and e.message == "Zed is 21, so take them off the register first."
    expect office.send(Server.results.everyone())[0].age == 7
  })
}

test "a pupil who's too old doesn't stop the forecast, and the refusal comes with no look"
    with test_tabs {
  play(() => {
    Town { office, ada, .. } = town.build()
    actions.edit_pupil(office, ada, it => { it.age = 8 })
    _ = add_pupil(office, "Zed Fox", 21, "Home")
    tab = office.open_tab("/district")
    expect tab.texts(css(".next-year")) == ["0 pupils would gain a ride, and 1 would lose one."]
    for label in ["Start a new year", "Add a year"] { tab.click(label) }
    expect tab.has_text(css("#notices"), "Zed Fox is 21, so take them off the register first.")
    expect tab.count(css(".look")) == 0 and town.notices_in(office) == ["", "", ""]
  })
}
