import calls { ExportCall }
import email { Email }
import tasks
import test_tabs { BrowserTab, css }
import server/scenarios { Behavior, TestClient, checkpoint, set_peer, set_peer_behavior, wait }
import ./account { signed_in }
import ./actions { add_pupil, edit_pupil }
import ./mailbox { letter_to }
import ./main { play }
import ./people { invited }
import ./proposals
import ./pupils
import ./screens { table_rows }
import ./town { Town, notices_in, wait_until }

with scenarios

fn why_untold_in(office: TestClient) -> List<WhyUntold> {
  office.send(Server.notice_list.running()).filter_map(it => match it.standing {
    :untold(why, _) => some(why)
    :told(_, _) => none
  })
}

// For the first notice on the list.
fn telling_call(office: TestClient) -> ExportCall<()> {
  actions.telling_call(office, office.send(Server.notice_list.running())[0].id)
}

test "a child with no address rides until an officer has told the family" with test_tabs {
  set_time_limit(2m)
  play(() => {
    Town { office, ann, member, .. } = town.build()
    edit_pupil(office, add_pupil(office, "Cy", 8, "Home"), it => { it.parent = none })

    since = checkpoint()
    expect office.send(Server.proposals.preview(:start_year)).effects.pupils.map(it => it.name)
      == ["Cy"]
    actions.start_year(office)
    wait_until("2027-03-20T10:00:00Z")
    expect notices_in(office) == ["", "", "untold"] and since.outgoing_calls("MAIL").is_empty()
    for other in [copy ann, copy member] {
      expect other.send(Server.notice_list.running()) fails e and e.kind is :forbidden
      expect other.send(telling_call(office)) fails e and e.kind is :forbidden
    }

    members_tab = member.open_tab("/")
    expect not members_tab.has_text(css("main"), "been told")
    members_tab.close()
    tab = invited("olly", :officer).0.open_tab("/")
    tab.click("1 child on notice has a family that hasn't been told")
    expect table_rows(tab, columns: 5, to: 4) == ["Cy |  |  | Untold: no address"]
    tab.click("Record telling the family of Cy")
    expect tab.is_visible("Their last day on the bus will be April 3, 2027.")
    tab.click("I've told them")
    expect table_rows(tab, columns: 5, to: 4) == ["Cy | April 3, 2027 |  | Told by olly"]
    tab.click("Home")
    expect not tab.has_text(css("main"), "been told")
    tab.close()

    wait_until("2027-04-03T23:59:00Z")
    admin = signed_in("admin")  // The first session has ended.
    expect notices_in(admin) == ["", "", "2027-04-03"]
    wait_until("2027-04-04T00:00:00.100Z")
    expect notices_in(admin) == ["", "", ""] and admin.send(Server.notice_list.running()).is_empty()
  })
}

test "a refused notice isn't delivered, until the relay accepts it for a second address" {
  play(() => {
    Town { office, ada, .. } = town.build()
    set_peer_behavior("smtp", Behavior { response: :status(550), path: "ann@example.com" })
    actions.set_younger_limit(office, 1800)
    wait(1m)
    expect why_untold_in(office) == [:not_delivered]
    wait_until("2027-03-20T10:00:00Z")
    expect notices_in(office) == ["untold", ""]

    since = checkpoint()
    edit_pupil(office, ada, it => { it.other_parent = Email.read("bob@example.com") })
    wait(1m)
    expect letter_to("bob", since).contains("Their bus ends after April 3, 2027.")
    expect notices_in(office) == ["2027-04-03", ""]
  })
}

test "a notice that's refused for one address is still waiting for the other" {
  play(() => {
    Town { office, ada, .. } = town.build()
    edit_pupil(office, ada, it => { it.other_parent = Email.read("bob@example.com") })
    set_peer_behavior("smtp", Behavior { response: :status(550), path: "ann@example.com" })
    set_peer_behavior("smtp", Behavior { response: :status(451), path: "bob@example.com" })
    actions.set_younger_limit(office, 1800)
    wait(10s)
    expect why_untold_in(office) == [:letter_waiting]
    set_peer_behavior("smtp", Behavior { path: "bob@example.com" }, optional: true)
    wait(1h)
    expect notices_in(office) == ["2027-03-15", ""]
  })
}

test "a letter is waiting for three days, and then wasn't delivered in time" {
  play(() => {
    office = town.build().office
    set_peer("smtp", :down)
    actions.set_younger_limit(office, 1800)
    wait(72h - 1m)
    expect why_untold_in(office) == [:letter_waiting]
    wait(2m)
    expect why_untold_in(office) == [:not_delivered]
  })
}

test "telling a family never shortens its notice, and a letter that's waiting gives the new day" {
  play(() => {
    office = town.build().office
    set_peer("smtp", :down)
    actions.set_younger_limit(office, 1800)
    yesterdays = telling_call(office)
    wait(24h)
    expect office.send(yesterdays) fails e and e.code == "changed_elsewhere"

    (days, last_day) = each((7, 15), (14, 16))
    actions.set_period(office, days)
    (telling, since) = (telling_call(office), checkpoint())
    office.send(telling)
    expect office.send(telling) fails e and e.message == "That family has already been told."
    set_peer("smtp", :ok)
    wait(1h)
    expect letter_to("ann", since).contains("Their bus ends after March {last_day}, 2027.")
    expect office.send(Server.notice_list.running()).map(it => it.standing)
      == [:told(Date { year: 2027, month: 3, day: last_day }, "Admin")]
  })
}

test "telling one family doesn't count for another, even if it races the change of address" {
  set_time_limit(2m)
  play(() => {
    Town { office, ada, .. } = town.build()
    set_peer("smtp", :down)
    actions.set_younger_limit(office, 1800)
    was = office.send(Server.pupils.details(ada))
    moving = calls.Edit.of(was, pupils.PupilDetails { ..was, parent: none })
    racing = [
      office.new_call(telling_call(office)),
      office.new_call(Server.pupils.update(ada, moving)),
    ]
    _ = simulate(only: [], () => tasks.map_index(2, i => racing[i].send()))
    expect why_untold_in(office) == [:no_address]
  })
}

test "the list has the untold first, and then goes by last day and by name" with test_tabs {
  play(() => {
    office = town.build().office
    tab = office.open_tab("/notices")
    expect tab.is_visible("Nobody is on notice.")
    for (name, days, is_told) in [
      ("Abe", 20, true), ("Zoe", 7, true), ("eve", 7, true), ("Yan", 7, false), ("Max", 30, false),
    ] {
      actions.set_period(office, days)
      set_peer("smtp", if is_told { :ok } else { :down })
      id = add_pupil(office, name, 6, "Home", parent: name)
      edit_pupil(office, id, it => { it.home = "Park" })
      wait(1m)
    }

    expect table_rows(tab, columns: 5, to: 4) == [
      "Max |  | max@example.com | Untold: letter waiting",
      "Yan |  | yan@example.com | Untold: letter waiting",
      "eve | March 8, 2027 | eve@example.com | Told by letter",
      "Zoe | March 8, 2027 | zoe@example.com | Told by letter",
      "Abe | March 21, 2027 | abe@example.com | Told by letter",
    ]
  })
}
