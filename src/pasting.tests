import test_tabs
import server/scenarios
import ./account { joined }
import ./main { play }
import ./results
import ./town
import ./village { Village, add_pupil, close }

with scenarios

test "the office pastes pupils in, and downloads those who ride" with test_tabs {
  play(() => {
    Village { office, mill_lane, .. } = village.build()
    close(office, mill_lane)
    tab = office.open_tab("/pupils")
    tab.click("Paste pupils")
    tab.type(
      "Rows",
      "Name\tAge\tHome\tSchool\nBell, Zoe\t7\tfarm \tVillage School\t\tann@example.com\nBen\t9\tFarm\tVillage School\nAda\t5\tFarm\tVillage School\n",
    )
    tab.click("Add them")
    expect tab.is_visible("Added 3 pupils.") and tab.is_visible("2 of 3 pupils on the bus")
    expect joined("ann").send(Server.results.my_children()).map(it => it.name) == ["Bell, Zoe"]

    tab.click("Bus list")
    expect tab.downloads()[0].text().lines()[1..] == [
      "Village School,Farm,Ada,5,Bus: too far,",
      `Village School,Farm,"Bell, Zoe",7,Bus: too far,`,
    ]
  })
}

test "one bad row stops them all, and is pointed out" {
  play(() => {
    office = village.build().office
    _ = add_pupil(office, "Cal", 7, "Mill")
    for (row, problem) in [
      ("Ben, 9", "It needs a name, an age, a home corner and a school."),
      (" , 9, Farm, Village School", "A name has 1 to 100 characters."),
      ("Ben, nine, Farm, Village School", "An age is a number from 3 to 21."),
      ("Ben, 9, Atlantis, Village School", "That home corner isn't on the map."),
      ("Ben, 9, Farm, Hogwarts", "That isn't one of the district's schools."),
      ("Ben, 9, Farm, Village School, bo", "A parent's email address isn't valid."),
      ("Ben, 9, Farm, Village School, , , x@example.com", "It has more than six columns."),
      ("ada, 7, Farm, Village School", "ada is already listed."),
      ("Cal, 8, Mill, Village School", "Cal is already listed."),
    ] {
      expect office.send(Server.pasting.add_pupils("Ada, 7, Farm, Village School\n{row}")) fails e
        and e.message == "Nobody was added. Row 2: {problem}"
    }

    expect office.send(Server.pasting.add_pupils(each("", "\n", `A"da`))) fails e
      and e.kind is :invalid
    expect office.send(Server.results.everyone()).size == 1
  })
}

test "a no-break space in a pupil's name counts as a space" {
  play(() => {
    office = town.build().office
    space = each("\u{a0}", "\u{202f}", "\u{2007}", " \u{a0}")
    expect office.send(Server.pasting.add_pupils("Ada{space}Bell,6,Home,Hill School")) fails e
      and e.message == "Nobody was added. Row 1: Ada{space}Bell is already listed."
    expect office.send(Server.pasting.add_pupils("Ada{space}Bell,6,Park,Hill School")) == 1
    expect office.send(Server.pasting.add_pupils("Ada Bell,6,Park,Hill School")) fails e
      and e.message.ends_with("is already listed.")
  })
}

test "a no-break space still tells two corners or two schools apart" {
  play(() => {
    office = village.build().office
    corners = ["Old Mill", "Old\u{a0}Mill"].map(name => village.add_corner(office, name))
    school = village.add_school(office, "Village\u{a0}School", "Gate")
    _ = office.send(Server.pasting.add_pupils("Ada,6,Old\u{a0}Mill,Village\u{a0}School"))
    ada = office.send(Server.results.everyone())[0]
    expect (ada.home.id, ada.school.id) == (corners[1], school)
  })
}

test "a bad row is given the number that the spreadsheet shows, counting blank ones" {
  play(() => {
    office = village.build().office
    blank = each("", "\t\t\t")
    rows = [
      copy blank,
      "Name\tAge\tHome\tSchool",
      "Ada\t7\tFarm\tVillage School",
      copy blank,
      "Ben\tnine\tFarm\tVillage School",
      "Cal\t7\tFarm\tVillage School",
    ]

    expect office.send(Server.pasting.add_pupils(rows.join("\n"))) fails e
      and e.message == "Nobody was added. Row 5: An age is a number from 3 to 21."
  })
}

test "a name is pasted as it's written, quotation marks and all" {
  play(() => {
    office = village.build().office
    copied = [`Robert "Bobby" Smith`, `"Bo" Lee`, `Al "Ace"`]
    rows = copied.map(name => "{name}\t7\tFarm\tVillage School\t\tann@example.com")
    _ = office.send(Server.pasting.add_pupils(rows.join("\n")))

    // A row that's typed has spaces after its commas, as the form's example does.
    _ = office.send(Server.pasting.add_pupils(`"Bell, Zoe", 7, "Farm", Village School`))
    _ = office.send(Server.pasting.add_pupils("\"Cy, Jr\"\t7\t\"Farm\"\t\"Village School\""))
    expect office.send(Server.results.everyone()).map(it => it.name)
      == [`Robert "Bobby" Smith`, `"Bo" Lee`, `Al "Ace"`, "Bell, Zoe", "Cy, Jr"]

    // A quotation mark that's never closed would swallow the rows below it.
    unclosed = "\"Di\t7\tFarm\tVillage School\nEd \"E\"\t7\tFarm\tVillage School"
    expect office.send(Server.pasting.add_pupils(unclosed)) fails e
      and e.message.contains("stray quotation mark")
  })
}
