import test_tabs { css }
import server/scenarios { TestClient }
import ./account { signed_in }
import ./actions { add_corner }
import ./main { play }
import ./village { Village }

with scenarios

fn saved(office: TestClient, id: Int) -> CornerDetails {
  copy (office.send(Server.corners.list()).first_where(it => it.id == id)
    else panic("not listed")).details
}

test "no two corners share a name, however it's typed" {
  play(() => {
    Village { office, mill, .. } = village.build()
    expect add_corner(office, " MILL ") fails e and e.message == "Another corner has that name."
    was = saved(office, mill)
    renaming = Server.corners.update(mill, Edit.of(was, CornerDetails { ..was, name: "church" }))
    expect office.send(renaming) fails e and e.message == "Another corner has that name."
    _ = office.send(Server.corners.update(mill, Edit.of(was, CornerDetails {
      ..was,
      name: "MILL",
    })))
  })
}

test "a corner can only be removed while nothing is at it" {
  play(() => {
    Village { office, farm, .. } = village.build()
    spare = add_corner(office, "Spare")
    office.send(Server.corners.remove(spare, Seen.of(saved(office, spare))))
    expect office.send(Server.corners.list()).all(it => it.id != spare)
    removing = Server.corners.remove(farm, Seen.of(saved(office, farm)))
    expect office.send(removing) fails e and e.message.starts_with("A corner can't be removed")
  })
}

test "the office places a corner with a click, and then renames and removes it" with test_tabs {
  play(() => {
    office = signed_in("admin")
    tab = office.open_tab("/corners")
    tab.type("Name", "Mill")
    tab.point_at("Where the corner goes", 250.5, 350.5)
    tab.pointer_down()
    tab.pointer_up()
    tab.click("Add the corner")
    added = office.send(Server.corners.list())[0].details
    expect added == CornerDetails { name: "Mill", x: 250, y: 350 }
    expect tab.value("Name") == ""

    tab.click("Edit Mill")
    tab.type("Name", "Old Mill")
    tab.click("Save")
    expect tab.texts(css(".corner")) == ["Old Mill"]
    tab.click("Edit Old Mill")
    tab.click("Remove")
    tab.click("Remove it")
    expect tab.count(css(".corner")) == 0
  })
}
