import test_tabs { css }
import server/scenarios { checkpoint, kill, set_peer, start, wait }
import ./actions { challenge, rule }
import ./appeals
import ./mailbox { highway_ruled, letter_to, new_route, paragraphs, until_march_15 }
import ./main { play }
import ./results
import ./screens { table_rows }
import ./town { Town, notices_in, outcomes, wait_until }

with scenarios

test "the period starts at 14 days, and the office sets it from 7 to 90" with test_tabs {
  play(() => {
    Town { office, ann, member, .. } = town.build()
    tab = office.open_tab("/district")
    expect tab.value("Days of notice") == "14"
    for (days, saved) in [(6, 14), (7, 7), (91, 7), (90, 90)] {
      tab.type("Days of notice", "{days}")
      tab.click("Save the period")
      expect tab.is_visible("Enter a number of days from 7 to 90.") == (days != saved)
      expect office.send(Server.notices.period()) == saved
    }

    for days in [6, 91] {
      unchecked = "\{\"change\": \{\"was\": 90, \"now\": {days}}}"
      expect office.post("/_calls/notices/set_period", unchecked).status() == 400
    }

    for other in [ann, member] {
      expect other.send(Server.notices.set_period(Edit.of(90, 7))) fails e and e.kind is :forbidden
    }
  })
}

test "a child whose ride a ruling takes rides on while their family is untold, or until they qualify" {
  play(() => {
    Town { office, ann, member, highway, .. } = town.build()
    set_peer("smtp", :down)
    rule(member, highway, :any_age)
    wait(24h * 20)
    expect outcomes(office) == [:walks(1000), :walks(1000)] and notices_in(office) == ["untold", ""]
    expect ann.send(Server.results.my_children()) == office.send(Server.results.everyone())

    challenge(ann, highway)
    expect member.send(Server.appeals.waiting())[0].walked_by == 1
    rule(member, highway, :from_age(12))
    expect notices_in(office) == ["", ""]
  })
}

test "a ruling's letter gives the last day, and the child rides through that day" {
  play(() => {
    (zone, offset) = each(("UTC", "Z"), ("EST5", "-05:00"))
    start(["TZ={zone}"])
    Town { office, member, highway, .. } = town.build()
    wait_until("2027-03-01T{each("10:00", "23:55")}:00{offset}")
    since = checkpoint()
    rule(member, highway, :any_age)
    wait(1m)
    expect paragraphs(letter_to("ann", since))
      == [highway_ruled("safe at any age"), until_march_15, new_route]

    wait_until("2027-03-15T23:59:59{offset}")
    expect outcomes(office) == [:walks(1000), :walks(1000)]
    expect notices_in(office) == ["2027-03-15", ""]
    is_stopped = each(false, true)
    if is_stopped { kill() }
    wait_until("2027-03-16T00:00:00.100{offset}")  // Ending it is a save, which takes a moment.
    if is_stopped { start([]) }
    expect notices_in(office) == ["", ""]
    wait(24h)
    expect since.outgoing_calls("MAIL").size == 1
  })
}

test "a family is told when its letter goes, but only if that's within three days" {
  play(() => {
    Town { office, member, highway, .. } = town.build()
    set_peer("smtp", :down)
    rule(member, highway, :any_age)
    (outage, due) = each((24h, "2027-03-15"), (71h + 58m, "2027-03-15"), (72h + 1m, "untold"))
    wait(1m)
    expect notices_in(office) == ["untold", ""]
    kill()
    wait(outage - 1m)
    set_peer("smtp", :ok)
    since = checkpoint()
    start([])
    wait(1m)
    expect letter_to("ann", since).contains("March 15") and notices_in(office) == [copy due, ""]
  })
}

test "a letter that a slow relay accepts tells of its own notice, and not of a later one" {
  play(() => {
    Town { office, ann, member, highway, .. } = town.build()
    set_peer("smtp", :slow(20s))
    rule(member, highway, :any_age)
    wait(5s)
    set_peer("smtp", :stall)
    is_given_again = each(false, true)
    if is_given_again {
      rule(member, highway, :from_age(12))
      rule(member, highway, :any_age)
    } else {
      challenge(ann, highway)
      rule(member, highway, :any_age)
    }

    wait(1m)
    expect notices_in(office)[0] == if is_given_again { "untold" } else { "2027-03-15" }
  })
}

// ## Screens

test "a parent sees until when their child rides, and can challenge the walk that follows"
    with test_tabs {
  play(() => {
    Town { ann, member, highway, .. } = town.build()
    set_peer("smtp", :down)
    rule(member, highway, :any_age)
    tab = ann.open_tab("/")
    expect tab.texts(css(".verdict h2")) == ["Ada Bell gets the bus", "Ben Bell walks to school"]
    expect tab.has_text(css(".notice"), "until the family has been given a last day")
    expect not tab.received_text().contains("2027-03-15")

    set_peer("smtp", :ok)
    wait(1m)
    tab.click("See the route for Ada Bell")
    expect tab.texts(css(".verdict h2")) == ["Ada Bell gets the bus until March 15, 2027"]
    expect tab.has_text(css(".notice"), "After that day, they walk to school.")
    expect tab.texts(css(".step a")) == ["Highway"] and tab.texts(css(".step small")) == ["1,000 m"]
    tab.click("Challenge Highway, Home to Gate")
    tab.type("Main danger", "traffic")
    tab.type("What have you seen there?", "Trucks.")
    tab.click("Send to the committee")
    expect tab.is_visible("Challenged")
  })
}

test "staff count a child on notice as a rider, and a case goes by who qualifies" with test_tabs {
  play(() => {
    Town { member, highway, .. } = town.build()
    is_told = each(true, false)
    if not is_told { set_peer("smtp", :down) }
    rule(member, highway, :any_age)
    wait(1m)
    tab = member.open_tab("/")
    expect tab.texts(css(".stats dd")) == ["2", "1", "0", "0", "1"]

    tab.click("Pupils")
    expect tab.is_visible("1 of 2 pupils on the bus")
    expect tab.texts(css("tbody .badge")) == ["Bus: on notice", "Walks"]
    tab.click("Bus list")
    expect tab.downloads()[0].text().replace("\u{feff}", "").lines() == [
      "School,Home corner,Pupil,Age,Reason,Last day",
      "Hill School,Home,Ada Bell,6,Bus: on notice,{if is_told { "2027-03-15" } else { "" }}",
    ]

    tab.visit("/appeals/{highway}")
    tab.click(css(".rung strong", text: "12"))
    expect table_rows(tab, columns: 6, from: 3) == [
      "Walks 1,000 m On notice | Bus, 1,800 m is too far | Gains a ride",
      "Walks 1,000 m | Walks 1,800 m | Walks farther",
    ]
    expect tab.has_text(css("main"), "A child who loses a ride gets notice")
  })
}

test "a screen that's left open takes the child off the bus at the district's midnight"
    with test_tabs {
  play(() => {
    start(["TZ=EST5"])
    Town { office, member, highway, .. } = town.build()
    rule(member, highway, :any_age)
    wait_until("2027-03-15T23:59:00-05:00")
    (register, list) = (office.open_tab("/pupils"), office.open_tab("/notices"))
    expect register.is_visible("1 of 2 pupils on the bus") and list.is_visible("Ada Bell")
    wait_until("2027-03-16T00:00:15-05:00")
    expect register.is_visible("0 of 2 pupils on the bus")
      and list.is_visible("Nobody is on notice.")
  })
}

test "a notice that ran out while the disk was full ends once that's mended" {
  play(() => {
    Town { office, member, highway, .. } = town.build()
    rule(member, highway, :any_age)
    wait_until("2027-03-15T23:59:00Z")
    scenarios.set_disk_fault(:full)
    wait(5m)
    scenarios.set_disk_fault(:ok)
    wait(2m)
    expect notices_in(office) == ["", ""]
  })
}
