import test_tabs { css }
import server/scenarios
import ./account { joined }
import ./actions { add_corner, add_stretch }
import ./main { play }
import ./town { Town, outcomes }
import ./road_map
import ./village { Village }

with scenarios

test "a stretch joins two different corners that nothing else joins" {
  play(() => {
    Village { office, mill, gate, .. } = village.build()
    expect add_stretch(office, "Loop", mill, mill, 5) fails e
      and e.message == "Choose two different corners."
    expect add_stretch(office, "Nowhere", mill, 999, 5) fails e
      and e.message == "That corner isn't on the map."
    (from, to) = each((mill, gate), (gate, mill))
    expect add_stretch(office, "Again", from, to, 5) fails e
      and e.message.starts_with("Mill Lane already joins those corners.")
  })
}

test "an unsafe stretch can't be listed again as two halves, though its road may go on" {
  play(() => {
    Town { office, home, gate, .. } = town.build()
    mill = add_corner(office, "Mill")
    _ = add_stretch(office, "Highway", home, mill, 400)
    expect add_stretch(office, "highway", mill, gate, 600) fails e
      and e.message.starts_with("Highway, from Home to Gate, is ruled unsafe under age 12.")
      and e.message.contains("split that stretch")
    expect outcomes(office) == [:too_far(1800), :walks(1800)]

    onward = add_stretch(office, "Highway", gate, add_corner(office, "Farm"), 500)
    expect office.send(Server.road_map.one_stretch(onward)).walkers is :any_age
  })
}

test "a screen that's out of date can't overwrite or remove a stretch" {
  play(() => {
    Village { office, mill_lane, .. } = village.build()
    was = office.send(Server.stretches.details(mill_lane))
    _ = office.send(Server.stretches.update(mill_lane, Edit.of(was, StretchDetails {
      ..was,
      meters: 750,
    })))

    late = Edit.of(was, StretchDetails { ..was, meters: 10 })
    expect office.send(Server.stretches.update(mill_lane, late)) fails e
      and e.code == "changed_elsewhere"
    expect office.send(Server.stretches.remove(mill_lane, Seen.of(was))) fails e
      and e.code == "changed_elsewhere"
    expect office.send(Server.stretches.details(mill_lane)).meters == 750
  })
}

test "the office adds, corrects, closes and removes a stretch" with test_tabs {
  play(() => {
    tab = village.build().office.open_tab("/roads")
    tab.click("Add a stretch")
    tab.type("Road", "Back Path")
    tab.type("From", "Farm")
    tab.type("To", "Church")
    tab.type("Length in meters", "0")
    tab.click("Add")
    expect tab.is_visible("Enter a whole number of meters, from 1 to 50,000.")
    tab.type("Length in meters", "1200")
    tab.click("Add")
    tab.click("Done")
    expect tab.texts(css("tbody tr:first-child td"))
      == ["Back Path", "Farm to Church", "1,200 m", "Any age"]

    tab.click("Back Path")
    tab.click("Edit")
    tab.type("Length in meters", "1250")
    tab.click("Closed, so that no walk uses it")
    tab.click("Save")
    expect tab.is_visible("Farm to Church · 1,250 m")
      and tab.count(css(".road.closed.highlighted")) == 1
    tab.click("Edit")
    tab.click("Remove")
    tab.click("Remove it")
    expect tab.address() == "/roads" and tab.count(css(".road")) == 4
  })
}

test "a parent sees every road drawn between its corners, and can't change one" with test_tabs {
  play(() => {
    Village { mill_lane, farm, gate, .. } = village.build()
    ann = joined("ann")
    tab = ann.open_tab("/roads")
    expect tab.texts(css("tbody a")) == ["Church Walk", "Farm Track", "High Street", "Mill Lane"]

    // The village is 800 wide and is drawn 820 wide, so Gate is at 910 and Mill at 397.5.
    line = css("[data-stretch='{mill_lane}'] .surface")
    ends = ["x1", "x2"].map(name => tab.attribute(line, name)?.to_float()?.round())
    expect ends[0] == 910.0 and (ends[1] == 397.0 or ends[1] == 398.0)
    expect not tab.is_visible("Add a stretch")
    expect add_stretch(ann, "Shortcut", farm, gate, 1) fails e and e.kind is :forbidden
  })
}

test "a click on a road in the drawing opens its stretch" with test_tabs {
  play(() => {
    Village { office, high_street, .. } = village.build()
    tab = office.open_tab("/roads")
    tab.click(css("[data-stretch='{high_street}'] .surface"))
    expect tab.address() == "/roads/{high_street}"
  })
}
