import test_tabs { css }
import server/scenarios { TestClient, anonymous }
import ./account { joined }
import ./actions { add_pupil }
import ./main { play }
import ./people { invited }
import ./results
import ./schools { ListedSchool }
import ./screens { table_rows }
import ./village

with scenarios

fn children_of(parent: TestClient) -> List<Text> {
  parent.send(Server.results.my_children()).map(child => child.name)
}

test "a parent sees just the pupils who have their address, whether they join before or after" {
  play(() => {
    (office, ann) = (village.build().office, joined("ann"))
    _ = add_pupil(office, "Ada", 7, "Mill", parent: "ANN")
    _ = add_pupil(office, "Ben", 10, "Farm", parent: "bo")
    _ = add_pupil(office, "Cal", 6, "Farm", parent: "cy")
    expect children_of(ann) == ["Ada"] and children_of(joined("Bo")) == ["Ben"]
    expect children_of(invited("cy").0) == ["Cal"] and children_of(joined("mal")).is_empty()
    expect ann.send(Server.results.everyone()) fails e and e.kind is :forbidden
    expect anonymous().send(Server.results.my_children()) fails e and e.kind is :signed_out
  })
}

test "two parents can share a child, and one who's taken off the record stops seeing them" {
  play(() => {
    (office, ann, bo) = (village.build().office, joined("ann"), joined("bo"))
    ada = add_pupil(office, "Ada", 7, "Mill", parent: "ann")
    alone = office.send(Server.pupils.details(ada))
    both = PupilDetails { ..alone, other_parent: Email.read("bo@example.com") }
    _ = office.send(Server.pupils.update(ada, Edit.of(alone, both)))
    expect children_of(ann) == ["Ada"] and children_of(bo) == ["Ada"]
    _ = office.send(Server.pupils.update(ada, Edit.of(both, PupilDetails { ..both, parent: none })))
    expect children_of(ann).is_empty() and children_of(bo) == ["Ada"]
  })
}

test "neither a pupil's parent nor the committee can read or change their record" {
  play(() => {
    office = village.build().office
    ada = add_pupil(office, "Ada", 7, "Mill", parent: "ann")
    was = office.send(Server.pupils.details(ada))
    (ann, _) = invited("ann", each(:parent, :committee))
    moving = Edit.of(was, PupilDetails { ..was, home: "Farm" })
    expect ann.send(Server.pupils.details(ada)) fails e and e.kind is :forbidden
    expect ann.send(Server.pupils.update(ada, moving)) fails e and e.kind is :forbidden
    expect ann.send(Server.pupils.remove(ada, Seen.of(was))) fails e and e.kind is :forbidden
    expect ann.send(Server.pupils.add(was)) fails e and e.kind is :forbidden
  })
}

test "a pupil's home and school have to be on the map, and then stay on it" {
  play(() => {
    office = village.build().office
    expect add_pupil(office, "Ada", 7, "Atlantis") fails e
      and e.message == "That home corner isn't on the map."
    island = actions.add_corner(office, "Island")
    _ = add_pupil(office, "Ada", 7, "Island")
    expect office.send(Server.results.everyone())[0].outcome == :no_safe_walk

    corner = copy office.send(Server.corners.list())[4].details
    expect office.send(Server.corners.remove(island, Seen.of(corner))) fails e
      and e.kind is :invalid
    school = copy office.send(Server.schools.list())[0]
    expect office.send(Server.schools.remove(Seen.of(school))) fails e
      and e.message == "A school can't be removed while it has pupils."
  })
}

test "each pupil walks to their own school, under the limit for their own age" {
  play(() => {
    office = village.build().office
    _ = actions.add_school(office, "Church School", "Church")
    _ = add_pupil(office, "Ada", 8, "Farm")
    _ = add_pupil(office, "Ben", 8, "Farm", school: "Church School")
    _ = add_pupil(office, "Cal", 9, "Farm")
    actions.set_younger_limit(office, 1500)
    outcomes = office.send(Server.results.everyone()).map(it => it.outcome)
    expect outcomes == [:too_far(1600), :walks(1500), :walks(1600)]
  })
}

test "the office adds a pupil, and the register shows each result" with test_tabs {
  play(() => {
    office = village.build().office
    _ = actions.add_corner(office, "Island")
    _ = add_pupil(office, "Cal", 12, "Island")
    _ = add_pupil(office, "Ben", 9, "Farm")
    tab = office.open_tab("/pupils")
    tab.click("Add a pupil")
    tab.type("Name", "Ada")
    tab.type("Age", "2")
    tab.type("Home corner", "Mill")
    tab.type("School", "Village School")
    tab.type("Parent's email", "ann@example.com")
    tab.click("Save")
    expect tab.is_visible("Enter an age from 3 to 21.")
    tab.type("Age", "7")
    tab.click("Save")

    expect tab.is_visible("1 of 3 pupils on the bus")
    expect table_rows(tab, columns: 7) == [
      "Ada | 7 | Mill | Village School | 700 m | 1,600 m | Walks",
      "Ben | 9 | Farm | Village School | 1,600 m | 3,200 m | Walks",
      "Cal | 12 | Island | Village School | None | 3,200 m | Bus: no safe walk",
    ]
    expect children_of(joined("ann")) == ["Ada"]
  })
}
