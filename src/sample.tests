import test_tabs { css }
import server/scenarios { checkpoint, wait }
import ./account { joined, signed_in }
import ./mailbox { answered, committee_ruled, letter_to, paragraphs, ride_gained }
import ./main { play }
import ./people { invited }
import ./screens { table_rows }

with scenarios, test_tabs

test "the sample loads once, and only for the office" {
  play(() => {
    expect joined("ann").send(Server.sample.load()) fails e and e.kind is :forbidden
    office = signed_in("admin")
    tab = office.open_tab("/")
    tab.click("Load a sample district")
    expect tab.texts(css(".stats dd"))[0] == "36"
    expect tab.texts(css(".verdict h2")) == [
      "Maya Okafor walks to school",
      "Theo Okafor walks to school",
      "Amara Okafor walks to school",
    ]
    expect office.send(Server.sample.load()) fails e and e.message.contains("empty map")
  })
}

test "the appeal that README.md walks through goes as it says" {
  set_time_limit(2m)
  play(() => {
    tab = signed_in("admin").open_tab("/")
    tab.click("Load a sample district")
    tab.click("See the route for Maya Okafor")
    expect tab.texts(css(".step a")) == ["County Highway", "County Highway"]
    expect tab.texts(css(".step small")) == ["590 m", "720 m"]
    tab.click("Challenge County Highway, Tannery to Old Bridge")
    tab.type("Main danger", "no_sidewalk")
    tab.type("What have you seen there?", "Children walk in the road.")
    tab.click("Send to the committee")

    members_tab = invited("mo", :committee).0.open_tab("/")
    members_tab.click("Open the case for County Highway, Old Bridge to Tannery")
    members_tab.click(css(".rung strong", text: "9"))
    expect table_rows(members_tab, columns: 6).filter(it => it.ends_with("Gains a ride")) == [
      "Maya Okafor | 5 | Tannery | Walks 1,310 m | Bus, 1,840 m is too far | Gains a ride",
      "Theo Okafor | 8 | Tannery | Walks 1,310 m | Bus, 1,840 m is too far | Gains a ride",
      "Amara Moreau | 8 | Tannery | Walks 1,310 m | Bus, 1,840 m is too far | Gains a ride",
    ]

    since = checkpoint()
    members_tab.type("Your reasons", "There is no sidewalk.")
    members_tab.click("Rule")
    expect members_tab.has_text(css("dialog"), "3 pupils gain a ride, and 0 lose one.")
    members_tab.click("Make the ruling")
    wait(1m)
    ruled = committee_ruled("County Highway, from Old Bridge to Tannery, unsafe under age 9")
    expect paragraphs(letter_to("admin", since)) == [ruled, ride_gained, answered]
    tab.click("Home")
    expect tab.texts(css(".verdict h2"))
      == ["Maya Okafor gets the bus", "Theo Okafor gets the bus", "Amara Okafor walks to school"]
  })
}
