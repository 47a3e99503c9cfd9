import test_tabs { css }
import server/scenarios
import ./account { joined }
import ./actions { add_pupil, close }
import ./main { play }
import ./village { Village }

with scenarios, test_tabs

test "a parent reads their child's result, and each step of the route from home" {
  play(() => {
    Village { office, farm_track, mill_lane, .. } = village.build()
    _ = add_pupil(office, "Ada", 7, "Farm", parent: "ann")
    _ = add_pupil(office, "Ben", 9, "Church", parent: "ann")
    _ = add_pupil(office, "Cal", 9, "Mill", parent: "bo")
    tab = joined("ann").open_tab("/")
    expect tab.texts(css(".verdict h2")) == ["Ada walks to school", "Ben walks to school"]
    expect tab.texts(css(".verdict p")) == [
      "The shortest safe walk is exactly the limit at age 7.",
      "The shortest safe walk is 2,400 m under the limit at age 9.",
    ]
    expect tab.texts(css(".gauge strong")) == ["1,600 m", "1,600 m", "800 m", "3,200 m"]
    expect tab.count(css(".walked[style*='25%']")) == 1
    expect tab.count(css(".limit[style*='100%']")) == 2

    tab.click("See the route for Ada")
    expect tab.texts(css(".stop")) == ["Farm", "Mill", "Gate"]
    expect tab.texts(css(".step a")) == ["Farm Track", "Mill Lane"]
    expect tab.texts(css(".step small")) == ["900 m", "700 m"]
    expect tab.attribute(css(".pin", text: "Home"), "style")
      == tab.attribute(css(".corner", text: "Farm"), "style")
    expect tab.count(css(".highlighted")) == 2
    for id in [farm_track, mill_lane] {
      expect tab.count(css(".highlighted[data-stretch='{id}']")) == 1
    }

    expect not tab.is_visible("Edit") and tab.count(css(".avoided")) == 0
  })
}

test "an open screen shows the detour when a stretch is closed, and then that there's no way" {
  play(() => {
    Village { office, mill_lane, high_street, .. } = village.build()
    ada = add_pupil(office, "Ada", 7, "Farm", parent: "ann")
    tab = joined("ann").open_tab("/pupils/{ada}")
    close(office, mill_lane)
    expect scenarios.becomes_true(15s, () => tab.is_visible("Ada gets the bus"))
    expect tab.is_visible("The shortest safe walk is 700 m over the limit at age 7.")
    expect tab.texts(css(".stop")) == ["Farm", "Mill", "Church", "Gate"]
    expect tab.count(css(".limit[style*='69%']")) == 1  // 1,600 of 2,300
    expect tab.texts(css(".avoided a")) == ["Mill Lane"]

    close(office, high_street)
    expect scenarios.becomes_true(15s, () => tab.count(css(".highlighted")) == 0)
    expect tab.is_visible("Ada gets the bus")
    expect tab.is_visible("There's no safe walk to Village School at age 7.")
  })
}

test "another family's child looks just like one who doesn't exist" {
  play(() => {
    ada = add_pupil(village.build().office, "Ada", 7, "Farm", parent: "ann")
    tab = joined("bo").open_tab("/pupils/{each(copy ada, "nobody")}")
    expect tab.texts(css("h1")) == ["That pupil isn't on the register, or isn't your child."]
    expect not tab.received_text().contains("Ada")
    tab.visit("/")
    expect tab.has_text(css(".empty"), "No pupil is linked to bo@example.com yet.")
  })
}

test "the office moves a pupil's home, and then takes them off the register" {
  play(() => {
    office = village.build().office
    tab = office.open_tab("/pupils/{add_pupil(office, "Ada", 7, "Farm")}")
    tab.click("Edit")
    tab.type("Home corner", "Gate")
    tab.click("Save")
    expect tab.is_visible("Home and school are at the same corner.")
    tab.click("Edit")
    tab.click("Remove")
    tab.click("Take off")
    expect tab.address() == "/pupils" and tab.is_visible("0 of 0 pupils on the bus")
  })
}
