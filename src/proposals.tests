import calls { Edit, Seen }
import tasks
import test_tabs { BrowserTab, css }
import server/scenarios { checkpoint, wait }
import ../share/limits { usual_limits }
import ./actions { add_pupil, look }
import ./mailbox { mail_to }
import ./main { play }
import ./people { invited }
import ./screens { look_rows }
import ./town { Town, notices_in, outcomes, wait_until }
import ./results

with scenarios

const ada_stops = "Ada Bell | Bus, 1,601 m is too far | Walks 1,600 m"

test "the office is shown who would stop qualifying, and again if that changes" with test_tabs {
  play(() => {
    Town { office, back_lane, .. } = town.build()
    (other_officer, _) = invited("olly", :officer)
    (tab, since) = (office.open_tab("/roads/{back_lane}"), checkpoint())
    tab.click("Edit")
    tab.type("Length in meters", "701")
    tab.click("Save")
    expect tab.count(css("dialog")) == 0 and outcomes(office) == [:too_far(1601), :walks(1601)]

    tab.click("Edit")
    tab.type("Length in meters", "700")
    tab.click("Save")
    expect look_rows(tab) == [ada_stops]
    expect tab.texts(css(".look .summary")) == [
      "0 pupils start qualifying for the bus, and 1 stops. Those who stop get notice, with the last day March 15, 2027.",
    ]
    tab.click("Cancel the change")
    wait(1m)
    expect outcomes(office) == [:too_far(1601), :walks(1601)] and notices_in(office) == ["", ""]
    expect since.outgoing_calls("MAIL").is_empty()

    tab.click("Save")
    _ = add_pupil(other_officer, "Cy", 7, "Home")
    wait(each(0s, 20s))  // The page may or may not have heard of him.
    tab.click("Confirm the change")
    expect tab.is_visible("Nothing was saved, because this has changed since you looked.")
    expect look_rows(tab) == [ada_stops, "Cy | Bus, 1,601 m is too far | Walks 1,600 m"]
    expect notices_in(office) == ["", "", ""]
    tab.click("Confirm the change")
    wait(1m)
    expect tab.count(css("dialog")) == 0 and notices_in(office) == ["2027-03-15", "", "2027-03-15"]
  })
}

const ben_starts = "Ben Bell | Walks 1,800 m | Bus, no safe walk"

fn ada_walks(meters: Str) -> Text { "Ada Bell | Bus, 1,800 m is too far | Walks {meters} m" }

// Every place where the office can change a ride, and the row that its look then shows.
table Screen     | row: Text {
  add_stretch    | ada_walks("1,000")
  length         | ada_walks("1,600")
  close_stretch  | ben_starts
  remove_stretch | ben_starts
  limits         | ada_walks("1,800")
  school         | ada_walks("900")
  home           | ada_walks("900")
  age            | ada_walks("1,800")
  paste          | ada_walks("900")
  new_year       | ada_walks("1,800")
}

const ada_moves_up = "Ada Bell, 6, Home, Park Middle"

// Opens the screen and enters its change, but doesn't send it.
fn fill_in(built: Town, screen: Screen) -> BrowserTab {
  Town { office, home, back_lane, park_road, ada, .. } = built
  _ = actions.add_school(office, "Park Middle", "Park")
  _ = actions.add_stretch(office, "Path", home, actions.add_corner(office, "Pond"), 500)
  if screen is :new_year {
    actions.edit_pupil(office, ada, it => { it.age = 8 })
  }

  tab = office.open_tab(match screen {
    :add_stretch => "/roads"
    :length => "/roads/{back_lane}"
    :close_stretch | :remove_stretch => "/roads/{park_road}"
    :limits | :school | :new_year => "/district"
    :home | :age => "/pupils/{ada}"
    :paste => "/pupils"
  })

  match screen {
    :add_stretch => tab.click("Add a stretch")
    :school => tab.click("Edit Hill School")
    :paste => tab.click("Paste pupils")
    :limits | :new_year => {}
    else => tab.click("Edit")
  }

  for (field, text) in typing(screen) { tab.type(field, text) }
  if screen is :close_stretch { tab.click("Closed, so that no walk uses it") }
  tab
}

fn typing(screen: Screen) -> List<(Text, Text)> {
  match screen {
    :add_stretch => [("Road", "Cut"), ("From", "Pond"), ("To", "Gate"), ("Length in meters", "500")]
    :length => [("Length in meters", "700")]
    :limits => [("Younger children may walk (meters)", "1800")]
    :school => [("Corner", "Park")]
    :home => [("Home corner", "Park")]
    :age => [("Age", "9")]
    :paste => [("Rows", ada_moves_up)]
    :close_stretch | :remove_stretch | :new_year => []
  }
}

fn send(tab: BrowserTab, screen: Screen) {
  presses: List<Text> = match screen {
    :add_stretch => ["Add"]
    :remove_stretch => ["Remove", "Remove it"]
    :limits => ["Save the limits"]
    :paste => ["Save them"]
    :new_year => ["Start a new year", "Add a year"]
    else => ["Save"]
  }

  for label in presses { tab.click(label) }
}

fn doubts_a_save(tab: BrowserTab) -> Bool { tab.screen().contains("may not have been saved") }

test "every screen that could change a ride asks first, and can cancel" with test_tabs {
  set_time_limit(2m)
  play(() => {
    (built, screen) = (town.build(), Screen.all[each(0..Screen.all.size)])
    tab = fill_in(built, screen)
    send(tab, screen)
    expect look_rows(tab) == [screen.row]
    expect tab.has_text(css(".look"), "March 15") == (screen.row != ben_starts)
    confirms = each(true, false)
    tab.click(if confirms { "Confirm the change" } else { "Cancel the change" })
    expect (outcomes(built.office) != [:too_far(1800), :walks(1800)]) == confirms
    expect tab.count(css(".look")) == 0 and tab.count(css(".form-error")) == 0
    if not confirms {
      for (field, text) in typing(screen) { expect tab.value(field) == text }
    }

    expect not doubts_a_save(tab)
  })
}

type Detour = list_changes | cancelled_once | reply_lost | double_click

test "however a look goes, on any screen, the change is saved once and nothing says otherwise"
    with test_tabs {
  set_time_limit(5m)
  play(() => {
    (built, screen) = (town.build(), Screen.all[each(0..Screen.all.size)])
    (tab, since) = (fill_in(built, screen), checkpoint())
    send(tab, screen)
    detour = Detour.all[each(0..Detour.all.size)]
    match detour {
      :list_changes => for days in [15, 16] {
        actions.set_period(built.office, days)
        _ = add_pupil(built.office, "Cy", 10, "Home")
        tab.click("Confirm the change")
        expect tab.is_visible("Nothing was saved, because this has changed since you looked.")
      }
      :cancelled_once => {
        tab.click("Cancel the change")
        send(tab, screen)
        expect not tab.has_text(css(".look"), "Nothing was saved")
      }
      :reply_lost => tab.set_network(:lost_reply(1))
      :double_click => {}
    }

    if detour is :double_click {
      tab.double_click("Confirm the change")
    } else {
      tab.click("Confirm the change")
    }

    wait(1m)
    expect mail_to("ann", since).size == 1
    expect tab.count(css(".look")) == 0 and tab.count(css(".form-error")) == 0
    expect not doubts_a_save(tab)
    tab.reload()
    expect not doubts_a_save(tab)
  })
}

test "a paste that's confirmed twice, since its list changed, isn't said to be unsaved"
    with test_tabs {
  play(() => {
    built = town.build()
    (other_officer, _) = invited("olly", :officer)
    tab = fill_in(built, :paste)
    send(tab, :paste)
    actions.set_length(other_officer, built.back_lane, 950)
    tab.click("Confirm the change")
    expect look_rows(tab) == ["Ada Bell | Bus, 1,850 m is too far | Walks 950 m"]
    tab.click("Confirm the change")
    expect tab.is_visible("0 added, 1 updated and 0 unchanged.") and not doubts_a_save(tab)
  })
}

test "a confirmation doesn't save over another officer's edit of the same record" with test_tabs {
  play(() => {
    built = town.build()
    tab = fill_in(built, :age)
    send(tab, :age)
    actions.edit_pupil(built.office, built.ada, it => { it.name = "Addy Bell" })
    wait(each(0s, 20s))  // The page may or may not have heard of that.
    tab.click("Confirm the change")
    expect tab.count(css(".look")) == 0 and tab.value("Age") == "9"
    expect notices_in(built.office) == ["", ""]

    for label in ["Save", "Confirm the change"] { tab.click(label) }
    saved = built.office.send(Server.pupils.details(built.ada))
    expect (saved.name, saved.age) == ("Addy Bell", 9) and not doubts_a_save(tab)
  })
}

test "a cancelled removal leaves nothing behind for the form's own look" with test_tabs {
  play(() => {
    built = town.build()
    tab = fill_in(built, :remove_stretch)
    send(tab, :remove_stretch)
    expect tab.texts(css(".look h2")) == ["Before you remove this stretch"]
    tab.click("Cancel the change")
    tab.type("Length in meters", "700")
    tab.click("Save")
    expect tab.texts(css(".look h2")) == ["Before you change this stretch"]
    expect look_rows(tab) == [ada_walks("1,600")]
    expect not tab.has_text(css(".look"), "Nothing was saved")
    tab.click("Confirm the change")
    wait(1m)
    expect built.office.send(Server.stretches.details(built.park_road)).meters == 700
    expect outcomes(built.office) == [:walks(1600), :walks(1600)]
    expect notices_in(built.office) == ["2027-03-15", ""]
  })
}

test "a removal that's confirmed doesn't warn of what was typed in the stretch's form"
    with test_tabs {
  play(() => {
    tab = fill_in(town.build(), :remove_stretch)
    tab.type("Length in meters", "700")
    send(tab, :remove_stretch)
    tab.click("Confirm the change")
    expect tab.address() == "/roads" and not doubts_a_save(tab)
  })
}

test "a confirmation doesn't add a second year, or remove a stretch that has since been edited"
    with test_tabs {
  play(() => {
    (built, screen) = (town.build(), each(Screen.new_year, :remove_stretch))
    tab = fill_in(built, screen)
    send(tab, screen)
    if screen is :new_year {
      actions.start_year(built.office)
    } else {
      actions.set_length(built.office, built.park_road, 950)
    }

    // The server refuses it, unless the page has heard by then.
    (pause, refusal) = each((0s, "changed since you saw it"), (20s, "changed since you opened it"))
    wait(pause)
    tab.click("Confirm the change")
    expect tab.count(css(".look")) == 0 and tab.has_text(css("#notices"), refusal)
    expect built.office.send(Server.results.everyone()).map(it => (it.age, it.outcome.meters()))
      == if screen is :new_year { [(9, 1800), (11, 1800)] } else { [(6, 1850), (10, 1850)] }
  })
}

test "the list goes if the officer leaves its screen, and nothing is saved" with test_tabs {
  play(() => {
    office = town.build().office
    tab = office.open_tab("/roads")
    tab.click("District")
    tab.type("Younger children may walk (meters)", "1800")
    tab.click("Save the limits")
    expect look_rows(tab).size == 1
    tab.back()
    expect tab.count(css(".look")) == 0 and notices_in(office) == ["", ""]
  })
}

type Meanwhile = midnight | new_period | other_length | pupil_removed

test "a change is refused without a look, or if its list or its last day has changed" {
  play(() => {
    Town { office, back_lane, ada, .. } = town.build()
    raised = Limits { ..usual_limits, younger: 1800 }
    change = Edit.of(usual_limits, raised)
    expect office.send(Server.schools.set_limits(change)) fails e and e.code == "look_first"

    shown = look(office, :set_limits(raised))
    match Meanwhile.all[each(0..Meanwhile.all.size)] {
      :midnight => wait_until("2027-03-02T00:00:00Z")
      :new_period => actions.set_period(office, 15)
      :other_length => actions.set_length(office, back_lane, 800)
      :pupil_removed =>
        office.send(Server.pupils.remove(ada, Seen.of(office.send(Server.pupils.details(ada)))))
    }

    expect office.send(Server.schools.set_limits(change, shown)) fails e and e.code == "look_first"
    expect office.send(Server.schools.walking_limits()) == usual_limits
    expect office.send(Server.schools.set_limits(change, look(office, :set_limits(raised))))
      == raised
  })
}

test "two changes that are harmless apart can't race past a look" {
  set_time_limit(2m)
  play(() => {
    Town { office, back_lane, park_road, .. } = town.build()
    shorter = [back_lane, park_road].map(id => {
      was = office.send(Server.stretches.details(id))
      office.new_call(Server.stretches.update(id, Edit.of(was, StretchDetails {
        ..was,
        meters: 750,
      })))
    })

    replies = simulate(only: [], () => tasks.map_index(2, i => shorter[i].send()))
    expect replies.map(reply => reply.status()).sorted() == [200, 400]
    expect outcomes(office)[0] == :too_far(1650)
  })
}
