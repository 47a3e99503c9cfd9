import test_tabs { css }
import server/scenarios
import ../share/limits { usual_limits }
import ./account { joined }
import ./main { play }
import ./village

with scenarios, test_tabs

test "the office sets the limits, and a parent can only read them" {
  play(() => {
    tab = village.build().office.open_tab("/district")
    tab.type("Younger children may walk (meters)", "1200")
    tab.type("Children count as older from age", "11")
    tab.type("Older children may walk (meters)", "2400")
    tab.click("Save the limits")
    ann = joined("ann")
    saved = ann.send(Server.schools.walking_limits())
    expect saved == Limits { younger: 1200, older_from: 11, older: 2400 }
    expect ann.send(Server.schools.set_limits(Edit.of(saved, usual_limits))) fails e
      and e.kind is :forbidden
  })
}

test "the office adds, moves and removes a school" {
  play(() => {
    tab = village.build().office.open_tab("/district")
    tab.click("Add a school")
    tab.type("Name", "village school")
    tab.type("Corner", "Church")
    tab.click("Save")
    expect tab.is_visible("Another school has that name.")
    tab.type("Name", "St Anne's")
    tab.click("Save")
    tab.click("Edit St Anne's")
    tab.type("Corner", "Farm")
    tab.click("Save")
    expect tab.texts(css(".list small")) == ["At Gate", "At Farm"]
    tab.click("Remove St Anne's")
    tab.click("Remove it")
    tab.click("Roads")
    expect tab.texts(css(".pin")) == ["Village School"]
  })
}
