// Letters that an earlier release left waiting, in the very JSON that it saved.
import json { Json }
import server/jobs
import server/rules
import server/saved_state
import server/scenarios { checkpoint, kill, set_peer, start, wait }
import ./actions
import ./mailbox {
  about_a_ride, about_a_ruling, about_a_walk, answered, highway_closed, highway_ruled, letter_to,
  new_limits, new_route, paragraphs, reminder, ride_gained, since_then, subject_to, until_march_15,
}
import ./main { play }
import ./state { database }
import ./town { Town, notices_in }
import ./notice_list

with scenarios

data RawLetters {}

RawLetters is jobs.Queue {
  name = "letters"
  Value = json.Tree
}

// Stops the server, and makes this the one letter that's waiting for Ann. `write` gives its JSON.
fn leave_waiting(write: fn(state.State) -> Text) {
  kill()
  scenarios.main_host().run_function(() => {
    with saved_state.Store = database.open(state.store_options) {
      letter = json.decode<json.Tree>(write(database.state()))
      database.change(rules.no_caller(), (_, tx) => {
        if RawLetters {}.first_for(tx, "ann@example.com") is some(waiting) {
          RawLetters {}.cancel(edit tx, waiting)
        }

        RawLetters {}.add(edit tx, "ann@example.com", letter)
      })
    }
  })
}

// As release c131f43 saved it, apart from the ids and the line breaks.
const two_changes = `
  {"to": "ann@example.com", "subject": "A change to a ride to school", "text": "", "reports": [
    {"opening": "The transportation office has changed the limits on walking.",
     "items": [{"concern": "ride_lost", "pupil": "ADA"}],
     "notices": [{"pupil": "ADA", "id": "NOTICE", "last_day": "2027-03-15"}]},
    {"opening": "The transportation office has changed the limits on walking.",
     "items": [{"concern": "ride_gained", "pupil": "BEN"}],
     "notices": []}]}
  `

test "a notice and a ride gained that were left waiting go with the reminder, and tell the family" {
  play(() => {
    Town { office, ada, ben, .. } = town.build()
    set_peer("smtp", :down)
    actions.set_younger_limit(office, 1800)
    actions.set_older_limit(office, 1700)
    wait(1m)
    leave_waiting(db => {
      notice = db.notices.get(ada) else panic("Ada is on notice")
      two_changes.replace("ADA", ada).replace("BEN", ben).replace("NOTICE", notice.id)
    })

    set_peer("smtp", :ok)
    since = checkpoint()
    start([])
    wait(1h)
    expect paragraphs(letter_to("ann", since))
      == [new_limits, until_march_15, since_then, new_limits, ride_gained, reminder]
    expect subject_to("ann", since) == about_a_ride and notices_in(office) == ["2027-03-15", ""]
    expect office.send(Server.notice_list.running())[0].standing is :told(_, none)
  })
}

// ## From before notices

// Such a letter was saved already worded, and always for a ruling.
fn leave_worded(news: Str) {
  text = json.encode("{highway_ruled("unsafe under age 12")}\n\n{news}")
  leave_waiting(
    _ => "\{\"to\": \"ann@example.com\", \"subject\": \"{about_a_ruling}\", \"text\": {text}}"
  )
}

test "a worded letter goes as it was written, and a ride gained in it brings the reminder" {
  play(() => {
    Town { office, ben, .. } = town.build()
    actions.set_younger_limit(office, 1800)
    actions.remove_pupil(office, ben)
    wait(1m)
    (news, since) = (each(ride_gained, new_route), checkpoint())
    leave_worded(news)
    start([])
    wait(1m)
    written: List<Text> = [highway_ruled("unsafe under age 12"), news]
    expect paragraphs(letter_to("ann", since))
      == if news == ride_gained { written + [reminder] } else { written }
    expect subject_to("ann", since) == about_a_ruling
  })
}

test "later news follows a worded letter, and the subject goes by both" {
  play(() => {
    Town { office, highway, ben, .. } = town.build()
    actions.edit_pupil(office, ben, it => { it.age = 12 })
    set_peer("smtp", :down)
    (news, subject) = each((ride_gained, about_a_ride), (answered, about_a_walk))
    leave_worded(news)
    start([])
    actions.close(office, highway)
    since = checkpoint()
    set_peer("smtp", :ok)
    wait(1h)
    expect paragraphs(letter_to("ann", since))
      == [highway_ruled("unsafe under age 12"), news, since_then, highway_closed, new_route]
    expect subject_to("ann", since) == subject
  })
}
