import server/scenarios
import ./main { play }
import ./village { Village, add_corner }

with scenarios

test "no two corners share a name, however it's typed" {
  play(() => {
    Village { office, mill, .. } = village.build()
    expect add_corner(office, " MILL ") fails e and e.message == "Another corner has that name."
    was = office.send(Server.corners.details(mill))
    renaming = Server.corners.update(mill, Edit.of(was, CornerDetails { ..was, name: "church" }))
    expect office.send(renaming) fails e and e.message == "Another corner has that name."
    _ = office.send(Server.corners.update(mill, Edit.of(was, CornerDetails {
      ..was,
      name: "MILL",
    })))
  })
}

test "a corner can only be removed while nothing is at it" {
  play(() => {
    Village { office, farm, .. } = village.build()
    spare = add_corner(office, "Spare")
    office.send(Server.corners.remove(spare, Seen.of(office.send(Server.corners.details(spare)))))
    expect office.send(Server.corners.details(spare)) fails e and e.kind is :not_found
    removing = Server.corners.remove(farm, Seen.of(office.send(Server.corners.details(farm))))
    expect office.send(removing) fails e and e.message.starts_with("A corner can't be removed")
  })
}
