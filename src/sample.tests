import test_tabs { css }
import server/scenarios
import ./account { joined, signed_in }
import ./main { play }

with scenarios, test_tabs

test "the sample loads once, and only for the office" {
  play(() => {
    expect joined("ann").send(Server.sample.load()) fails e and e.kind is :forbidden
    office = signed_in("admin")
    tab = office.open_tab("/")
    tab.click("Load a sample district")
    expect tab.texts(css(".stats dd"))[0] == "36"
    expect tab.texts(css(".verdict h2")) == [
      "Maya Okafor walks to school",
      "Theo Okafor walks to school",
      "Amara Okafor walks to school",
    ]
    expect office.send(Server.sample.load()) fails e and e.message.contains("empty map")
  })
}
