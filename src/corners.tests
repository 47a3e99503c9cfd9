import test_tabs { css }
import server/scenarios
import ./account { joined, signed_in }
import ./main { play }

test "the office adds a corner, which everyone then sees" with scenarios, test_tabs {
  play(() => {
    (office, ann) = (signed_in("admin"), joined("ann"))
    mill = CornerDetails { name: "Mill Corner", x: 100, y: 100 }
    expect ann.send(Server.corners.add(mill)) fails e and e.kind is :forbidden
    _ = office.send(Server.corners.add(mill))
    expect office.send(Server.corners.add(CornerDetails { ..mill, name: " mill  corner" })) fails e
      and e.message == "Another corner has that name."
    expect ann.open_tab("/").texts(css("main li")) == ["Mill Corner"]
  })
}
