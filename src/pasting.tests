import email { Email }
import tasks
import test_tabs { css }
import server/scenarios { TestClient, checkpoint, kill, start, wait }
import ./account { joined }
import ./actions { add_pupil, close, look }
import ./mailbox { letter_to, new_record, paragraphs, reminder, ride_gained, until_march_15 }
import ./main { play }
import ./directions
import ./results
import ./screens { look_rows, table_rows }
import ./town { Town, notices_in, outcomes, wait_until }
import ./village { Village }
import ./pupils

with scenarios

// Returns how many were added, updated and unchanged.
fn paste(client: TestClient, rows: Str) -> (Int, Int, Int) {
  tally = client.send(Server.pasting.save(rows))
  (tally.added, tally.updated, tally.unchanged)
}

// Each pupil's record as a row, in the order that they were listed.
fn records(office: TestClient) -> List<Text> {
  office.send(Server.results.everyone()).map(pupil => {
    it = office.send(Server.pupils.details(pupil.id))
    addresses = [it.parent, it.other_parent].filter_map(address => ", {try address}")
    "{it.name}, {it.age}, {it.home else ""}, {it.school}{addresses.join("")}"
  })
}

test "the office pastes pupils in, and downloads those who ride" with test_tabs {
  play(() => {
    Village { office, mill_lane, .. } = village.build()
    close(office, mill_lane)
    tab = office.open_tab("/pupils")
    tab.click("Paste pupils")
    tab.type(
      "Rows",
      "Name\tAge\tHome\tSchool\nBell, Zoe\t7\tfarm \tVillage School\t\tann@example.com\nBen\t9\tFarm\tVillage School\nAda\t5\tFarm\tVillage School\n",
    )
    tab.click("Save them")
    expect tab.is_visible("3 added, 0 updated and 0 unchanged.")
    expect tab.is_visible("2 of 3 pupils on the bus")
    expect joined("ann").send(Server.results.my_children()).map(it => it.name) == ["Bell, Zoe"]

    tab.click("Bus list")
    expect tab.downloads()[0].text().lines()[1..] == [
      "Village School,Farm,Ada,5,Bus: too far,",
      `Village School,Farm,"Bell, Zoe",7,Bus: too far,`,
    ]
  })
}

test "one bad row stops them all, and is pointed out" {
  play(() => {
    office = village.build().office
    _ = add_pupil(office, "Cal", 7, "Mill")
    for (row, problem) in [
      ("Ben, 9", "It needs a name, an age, a home corner and a school."),
      (" , 9, Farm, Village School", "A name has 1 to 100 characters."),
      ("Ben, nine, Farm, Village School", "An age is a number from 3 to 21."),
      ("Ben, 9, Atlantis, Village School", "That home corner isn't on the map."),
      ("Ben, 9, Farm, Hogwarts", "That isn't one of the district's schools."),
      ("Ben, 9, Farm, Village School, bo", "A parent's email address isn't valid."),
      ("Ben, 9, Farm, Village School, , , x@example.com", "It has more than six columns."),
      ("ada, 7, Farm, Village School", "ada is already in row 1."),
      (
        "cal, 8, Mill, Village School, bo@example.com",
        "Pasting doesn't change addresses. Edit Cal's record instead.",
      ),
    ] {
      expect office.send(Server.pasting.save("Ada, 7, Farm, Village School\n{row}")) fails e
        and e.message == "Nothing was saved. Row 2: {problem}"
    }

    expect office.send(Server.pasting.save(each("", "\n", `A"da`))) fails e and e.kind is :invalid
    expect office.send(Server.results.everyone()).size == 1
  })
}

test "a no-break space in a pupil's name counts as a space" {
  play(() => {
    office = town.build().office
    space = each("\u{a0}", "\u{202f}", "\u{2007}", " \u{a0}")
    expect paste(office, "Ada{space}Bell,6,Home,Hill School") == (0, 0, 1)
    expect paste(office, "Ada{space}Bell,6,Park,Hill School") == (1, 0, 0)
    expect paste(office, "Ada Bell,6,Park,Hill School") == (0, 0, 1)
  })
}

test "a no-break space still tells two corners or two schools apart" {
  play(() => {
    office = village.build().office
    corners = ["Old Mill", "Old\u{a0}Mill"].map(name => actions.add_corner(office, name))
    school = actions.add_school(office, "Village\u{a0}School", "Gate")
    _ = office.send(Server.pasting.save("Ada,6,Old\u{a0}Mill,Village\u{a0}School"))
    ada = office.send(Server.results.everyone())[0]
    expect (ada.home.id, ada.school.id) == (corners[1], school)
  })
}

test "a bad row is given the number that the spreadsheet shows, counting blank ones" {
  play(() => {
    office = village.build().office
    blank = each("", "\t\t\t")
    rows = [
      copy blank,
      "Name\tAge\tHome\tSchool",
      "Ada\t7\tFarm\tVillage School",
      copy blank,
      "Ben\tnine\tFarm\tVillage School",
      "Cal\t7\tFarm\tVillage School",
    ]

    expect office.send(Server.pasting.save(rows.join("\n"))) fails e
      and e.message == "Nothing was saved. Row 5: An age is a number from 3 to 21."
  })
}

test "a name is pasted as it's written, quotation marks and all" {
  play(() => {
    office = village.build().office
    copied = [`Robert "Bobby" Smith`, `"Bo" Lee`, `Al "Ace"`]
    rows = copied.map(name => "{name}\t7\tFarm\tVillage School\t\tann@example.com")
    _ = office.send(Server.pasting.save(rows.join("\n")))

    // A row that's typed has spaces after its commas, as the form's example does.
    _ = office.send(Server.pasting.save(`"Bell, Zoe", 7, "Farm", Village School`))
    _ = office.send(Server.pasting.save("\"Cy, Jr\"\t7\t\"Farm\"\t\"Village School\""))
    expect office.send(Server.results.everyone()).map(it => it.name)
      == [`Robert "Bobby" Smith`, `"Bo" Lee`, `Al "Ace"`, "Bell, Zoe", "Cy, Jr"]

    // A quotation mark that's never closed would swallow the rows below it.
    unclosed = "\"Di\t7\tFarm\tVillage School\nEd \"E\"\t7\tFarm\tVillage School"
    expect office.send(Server.pasting.save(unclosed)) fails e
      and e.message.contains("stray quotation mark")
  })
}

// ## One row to a line

const di_unclosed = "\"Di Fox\t7\tHome\tHill School"

test "a quotation mark that isn't closed on its line makes that row bad, and no other" {
  play(() => {
    office = town.build().office
    stray =
      "It has a stray quotation mark. One that opens a cell has to be closed on the same line."
    cy_and_bobby = "Cy Dunn\t7\tHome\tHill School\nRobert \"Bobby\" Smith\t7\tHome\tHill School"
    (rows, problem) = each(
      ("{di_unclosed}\n{cy_and_bobby}", stray),
      ("{di_unclosed}\nEd Fox\"\t7\tHome\tHill School", stray),
      ("Name\tAge\t\"Home\ncorner\"\tSchool\n{cy_and_bobby}", stray),
      ("Al Fox\t99\tHome\tHill School\n{di_unclosed}", "An age is a number from 3 to 21."),
    )
    expect paste(office, rows) fails e and e.message == "Nothing was saved. Row 1: {problem}"
    expect records(office) == [ada_as_listed, ben_as_listed]
  })
}

test "the first row that isn't blank decides between tabs and commas" {
  play(() => {
    office = town.build().office
    above = each("", "\t\t\t\n", ",,,\n")
    expect paste(office, "{above}Cy Dunn, 5, Park, Hill School\nDi Fox, 7, Home, Hill School\t")
      == (2, 0, 0)
    expect paste(office, "{above}Fox, Ed\t7\tHome\tHill School") == (1, 0, 0)
    quoted = "Robert \"Bobby\" Smith, 7, Home, Hill School\n\"Fox, Flo\", 7, Home, Hill School"
    expect paste(office, "{above}{quoted}") == (2, 0, 0)
    expect office.send(Server.results.everyone())[2..].map(it => it.name)
      == ["Cy Dunn", "Di Fox", "Fox, Ed", `Robert "Bobby" Smith`, "Fox, Flo"]
  })
}

test "headings alone aren't a paste, and commas aren't blank once tabs have been chosen" {
  play(() => {
    office = town.build().office
    expect paste(office, "Name, Age, Home, School") fails e
      and e.message == "Paste at least one pupil's row."
    expect paste(office, "Cy Dunn\t5\tPark\tHill School\n,,,") fails e
      and e.message
        == "Nothing was saved. Row 2: It needs a name, an age, a home corner and a school."
  })
}

// `name` is what a good row gives, and # stands for a number that no other row has.
table Writing | cells: Str                          | name: Str? {
  plain       | "Al #|7|Home|Hill School"           | "Al #"
  quoted      | `"Fox, #"|7|"Home"|Hill School`     | "Fox, #"
  doubled     | `"Al ""Ace"" #"|7|Home|Hill School` | `Al "Ace" #`
  nickname    | `"Bo" Lee #|7|Home|Hill School`     | `"Bo" Lee #`
  mark_at_end | `Ed #"|7|Home|Hill School`          | `Ed #"`
  tab_at_end  | "Al #|7|Home|Hill School\t"         | "Al #"
  open_name   | `"Di #|7|Home|Hill School`          | none
  open_school | `Di #|7|Home| "Hill School`         | none
  too_old     | "Al #|99|Home|Hill School"          | none
  too_short   | "Al #|7"                            | none
}

table Ending | text: Str {
  lf         | "\n"
  cr_lf      | "\r\n"
  cr         | "\r"
  cr_cr_lf   | "\r\r\n"
}

type Line = row(Writing) | good_row | other_separator | empty | only_tabs
type Lines = List<Line> where it.size <= 5

test "however its lines are written, a paste adds a pupil for each, or names the first that's bad" (
  pastes: [(Lines, Bool, Ending); 12],
) {
  set_time_limit(2m)
  play(() => {
    office = town.build().office
    var listed: List<Text> = ["Ada Bell", "Ben Bell"]
    for round, (lines, is_tabbed, ending) in pastes {
      var pasted = "", names = List<Text>(), by_tabs: Bool? = none, first_bad: Int? = none
      for at, line in lines {
        if line is :empty | :only_tabs {
          pasted.add("{if line is :empty { "" } else { "\t\t" }}{ending.text}")
          continue
        }

        writing = if line is :row(it) { it } else { Writing.plain }
        (has_tabs, number) = (is_tabbed != (line is :other_separator), "{round}.{at}")
        row = writing.cells.replace("#", number).replace("|", if has_tabs { "\t" } else { ", " })
        pasted.add("{row}{ending.text}")
        if by_tabs is none { by_tabs = row.has('\t') }
        if writing.name is some(name) and by_tabs == has_tabs {
          names.push(name.replace("#", number))
        } else if first_bad is none {
          first_bad = at + 1
        }
      }

      if first_bad is some(number) {
        expect paste(office, pasted) fails e
          and e.message.starts_with("Nothing was saved. Row {number}: ")
      } else if names.is_empty() {
        expect paste(office, pasted) fails e and e.message == "Paste at least one pupil's row."
      } else {
        expect paste(office, pasted) == (names.size, 0, 0)
        listed.append(names)
      }

      expect office.send(Server.results.everyone()).map(it => it.name) == listed
    }
  })
}

// ## Updating listed pupils

fn town_with_middle_school() -> Town {
  built = town.build()
  _ = actions.add_school(built.office, "Park Middle", "Park")
  built
}

const ada_as_listed = "Ada Bell, 6, Home, Hill School, ann@example.com"
const ben_as_listed = "Ben Bell, 10, Home, Hill School, ann@example.com"
const ben_moves_up = "Ben Bell, 11, Home, Park Middle"

const summer_list = """
  Ada Bell, 7, Home, Hill School
  Ben Bell, 11, Home, Park Middle
  Cy Dunn, 5, Park, Hill School, bob@example.com
  """

test "one press updates the listed pupils and adds the rest, and everyone sees it" with test_tabs {
  set_time_limit(2m)
  play(() => {
    Town { office, ann, ada, ben, back_lane, .. } = town_with_middle_school()
    (tab, bens_route) = (office.open_tab("/pupils"), ann.open_tab("/pupils/{ben}"))
    since = checkpoint()
    tab.click("Paste pupils")
    expect tab.has_text(css("dialog"), "Listed pupils are updated")
    tab.type("Rows", summer_list)
    tab.click("Save them")
    expect tab.is_visible("1 added, 2 updated and 0 unchanged.") and tab.count(css("dialog")) == 0
    expect table_rows(tab, columns: 7) == [
      "Ada Bell | 7 | Home | Hill School | 1,800 m | 1,600 m | Bus: too far",
      "Ben Bell | 11 | Home | Park Middle | 900 m | 3,200 m | Walks",
      "Cy Dunn | 5 | Park | Hill School | 900 m | 1,600 m | Walks",
    ]

    tab.click("Bus list")
    expect tab.downloads()[0].text().lines()[1..] == ["Hill School,Home,Ada Bell,7,Bus: too far,"]
    wait(5s)
    expect bens_route.has_text(css("main"), "Park Middle")

    if each(false, true) {
      kill()
      start([])
    }

    wait(1m)
    expect records(office) == [
      "Ada Bell, 7, Home, Hill School, ann@example.com",
      "Ben Bell, 11, Home, Park Middle, ann@example.com",
      "Cy Dunn, 5, Park, Hill School, bob@example.com",
    ]
    expect outcomes(office) == [:too_far(1800), :walks(900), :walks(900)]
    expect ann.send(Server.results.my_children()).map(it => it.id) == [ada, copy ben]
    expect ann.send(Server.directions.for_pupil(ben)).steps.map(it => it.id) == [back_lane]
    expect since.outgoing_calls("MAIL").is_empty()
  })
}

test "pasting the same rows again, under headings, changes nothing" {
  play(() => {
    office = town_with_middle_school().office
    _ = paste(office, summer_list)
    (register, saved) = (office.send(Server.results.everyone()), records(office))
    expect paste(office, "Name, Age, Home, School\n{summer_list}") == (0, 0, 3)
    expect office.send(Server.results.everyone()) == register and records(office) == saved

    // Headings only come first, even if nobody has been added yet.
    expect paste(office, "{summer_list}\nName, Age, Home, School") fails e
      and e.message == "Nothing was saved. Row 4: An age is a number from 3 to 21."
  })
}

test "an updated pupil keeps their own spelling, and one with no row is left alone" {
  play(() => {
    office = town_with_middle_school().office
    expect paste(office, "ben  BELL, 12, home, Hill School, , ANN@example.com") == (0, 1, 0)
    expect records(office) == [ada_as_listed, "Ben Bell, 12, Home, Hill School, ann@example.com"]
    expect outcomes(office) == [:too_far(1800), :walks(1000)]
  })
}

test "a row may give any of a pupil's addresses, in any order, and they stay as they were" {
  play(() => {
    Town { office, ben, .. } = town_with_middle_school()
    actions.edit_pupil(office, ben, it => { it.other_parent = Email.read("Bob@example.com") })
    given = each("", "bob@example.com", "BOB@example.com, ann@example.com", ", ann@example.com")
    expect paste(office, "Ben Bell, 10, Home, Hill School, {given}") == (0, 0, 1)
    expect paste(office, "{ben_moves_up}, {given}") == (0, 1, 0)
    expect records(office)[1] == "{ben_moves_up}, ann@example.com, bob@example.com"
  })
}

test "a bad row leaves the pupils above it as they were" {
  play(() => {
    office = town_with_middle_school().office
    for (row, problem) in [
      (
        "Ada Bell, 7, Home, Hill School, ann@example.com, bob@example.com",
        "Pasting doesn't change addresses. Edit Ada Bell's record instead.",
      ),
      ("Ada Bell, 22, Home, Hill School", "An age is a number from 3 to 21."),
      ("Ada Bell, 7, Home, Vale School", "That isn't one of the district's schools."),
      (ben_moves_up, "Ben Bell is already in row 1."),
      ("ben bell, 10, Home, Hill School", "ben bell is already in row 1."),
    ] {
      // Only the first bad row is named.
      expect paste(office, "{ben_moves_up}\n{row}{each("", "\nCy Dunn")}") fails e
        and e.message == "Nothing was saved. Row 2: {problem}"
      expect records(office) == [ada_as_listed, ben_as_listed]
    }

    expect joined("bob").send(Server.results.my_children()).is_empty()
  })
}

test "a listed name at another corner is another pupil" {
  play(() => {
    Town { office, ann, ada, ben, .. } = town_with_middle_school()
    namesake = "Ben Bell, 10, Park, Hill School"
    expect paste(office, namesake) == (1, 0, 0)
    expect records(office) == [ada_as_listed, ben_as_listed, namesake]
    expect ann.send(Server.results.my_children()).map(it => it.id) == [ada, ben]
  })
}

test "a row that matches two pupils is refused, but they don't hold up anyone else's" {
  play(() => {
    office = town_with_middle_school().office
    _ = add_pupil(office, "Ben Bell", 12, "Home")
    expect paste(office, ben_moves_up) fails e
      and e.message
        == "Nothing was saved. Row 1: More than one pupil matches Ben Bell at that corner. Edit their records instead."
    expect paste(office, "Ada Bell, 7, Home, Hill School") == (0, 1, 0)
    expect office.send(Server.results.everyone()).map(it => it.age) == [7, 10, 12]
  })
}

test "neither a committee member nor a parent can paste" {
  play(() => {
    Town { office, member, ann, .. } = town_with_middle_school()
    for outsider in [member, ann] {
      expect paste(outsider, summer_list) fails e and e.kind is :forbidden
    }

    expect records(office) == [ada_as_listed, ben_as_listed]
  })
}

test "a refusal is shown by the rows, which stay to be corrected" with test_tabs {
  play(() => {
    tab = town_with_middle_school().office.open_tab("/pupils")
    rows = "{ben_moves_up}\nAda Bell, 22, Home, Hill School"
    tab.click("Paste pupils")
    tab.type("Rows", rows)
    tab.click("Save them")
    expect tab.is_visible("Nothing was saved. Row 2: An age is a number from 3 to 21.")
    expect tab.value("Rows") == rows and tab.attribute("Rows", "aria-invalid") == "true"
  })
}

// ## A paste that gives a ride or takes one

const ada_moves_up = "Ada Bell, 6, Home, Park Middle"

test "a paste that would give a ride or take one isn't saved unseen" {
  play(() => {
    office = town_with_middle_school().office
    row = each(ada_moves_up, "Ben Bell, 8, Home, Hill School")
    expect paste(office, "Cy Dunn, 5, Park, Hill School\n{row}") fails e and e.code == "look_first"
    expect records(office) == [ada_as_listed, ben_as_listed]
  })
}

test "the officer is shown just the listed pupils whose ride it changes, and can cancel"
    with test_tabs {
  play(() => {
    office = town_with_middle_school().office
    (tab, since) = (office.open_tab("/pupils"), checkpoint())
    rows =
      "{ada_moves_up}\nBen Bell, 8, Home, Hill School\nCy, 5, Home, Hill School, bob@example.com"
    tab.click("Paste pupils")
    tab.type("Rows", rows)
    tab.click("Save them")
    expect look_rows(tab) == [
      "Ada Bell | Bus, 1,800 m is too far | Walks 900 m",
      "Ben Bell | Walks 1,800 m | Bus, 1,800 m is too far",
    ]

    tab.click("Cancel the change")
    expect records(office) == [ada_as_listed, ben_as_listed] and tab.value("Rows") == rows

    tab.click("Save them")
    tab.click("Confirm the change")
    expect tab.is_visible("1 added, 2 updated and 0 unchanged.") and tab.count(css("dialog")) == 0
    expect tab.is_visible("3 of 3 pupils on the bus")
    expect not tab.screen().contains("may not have been saved")
    wait(1m)
    expect notices_in(office) == ["2027-03-15", "", ""]
    expect since.outgoing_calls("MAIL").size == 1
    expect paragraphs(letter_to("ann", since))
      == [new_record, until_march_15, ride_gained, reminder]
  })
}

test "the list is shown again if it has changed, even if nobody is left on it" with test_tabs {
  play(() => {
    office = town_with_middle_school().office
    tab = office.open_tab("/pupils")
    tab.click("Paste pupils")
    tab.type("Rows", ada_moves_up)
    tab.click("Save them")
    actions.set_younger_limit(office, 800)
    tab.click("Confirm the change")
    expect tab.is_visible("Nothing was saved, because this has changed since you looked.")
    expect tab.is_visible("It now affects nobody.") and records(office)[0] == ada_as_listed
    tab.click("Confirm the change")
    expect tab.is_visible("0 added, 1 updated and 0 unchanged.")
    expect outcomes(office)[0] == :too_far(900)
  })
}

test "a later paste leaves a notice alone, unless the child qualifies again" {
  play(() => {
    office = town_with_middle_school().office
    _ = office.send(Server.pasting.save(ada_moves_up, look(office, :paste(ada_moves_up))))
    wait_until("2027-03-05T10:00:00Z")
    since = checkpoint()
    expect paste(office, ada_moves_up) == (0, 0, 1)
    expect paste(office, "Ada Bell, 7, Home, Park Middle") == (0, 1, 0)
    wait(1m)
    expect notices_in(office) == ["2027-03-15", ""] and since.outgoing_calls("MAIL").is_empty()

    _ = office.send(Server.pasting.save(ada_as_listed, look(office, :paste(ada_as_listed))))
    wait(1m)
    expect notices_in(office) == ["", ""] and letter_to("ann", since).contains(ride_gained)
  })
}

// ## Races and crashes

test "two pastes of one list that race add and update each pupil once" {
  set_time_limit(2m)
  play(() => {
    office = town_with_middle_school().office
    racing = List.filled_by(2, _ => office.new_call(Server.pasting.save(summer_list)))
    replies = simulate(only: [], () => tasks.map_index(2, i => racing[i].send()))
    expect replies
        .map(it => (it.int_at("added"), it.int_at("updated"), it.int_at("unchanged")))
        .sorted()
      == [(0, 0, 3), (1, 2, 0)]
    expect records(office).size == 3
  })
}

test "a paste and its notice are saved whole or not at all, even if the server crashes" {
  set_time_limit(2m)
  play(() => {
    office = town_with_middle_school().office
    rows = "{ada_moves_up}\nCy Dunn, 5, Park, Hill School\n{ben_moves_up}"
    saving = Server.pasting.save(rows, look(office, :paste(rows)))
    reply = simulate(() => office.post_call(saving))
    wait(1h)
    if reply.end is :status(200) or records(office) != [ada_as_listed, ben_as_listed] {
      expect records(office) == [
        "{ada_moves_up}, ann@example.com",
        "{ben_moves_up}, ann@example.com",
        "Cy Dunn, 5, Park, Hill School",
      ]
      expect notices_in(office) == ["2027-03-15", "", ""]
    } else {
      expect notices_in(office) == ["", ""]
    }
  })
}
