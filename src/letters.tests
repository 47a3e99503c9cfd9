import server/scenarios { Checkpoint, checkpoint, last_as_reply, wait }
import ./main { play }
import ./people { invited }
import ./village { Village, add_pupil, challenge, parent_of, rule }

// The one letter that they've been sent, or "" if there's none.
fn letter_to(name: Str, since: Checkpoint) -> Text {
  sent = since.outgoing_calls("MAIL {name}@example.com")
  expect sent.size <= 1
  if sent.is_empty() { "" } else { copy last_as_reply(sent).body }
}

test "a ruling is mailed to those who challenged, and to each family whose way changes"
    with scenarios {
  play(() => {
    Village { office, mill_lane, .. } = village.build()
    _ = add_pupil(office, "Ada", 7, "Farm", parent: "ann")
    _ = add_pupil(office, "Abe", 7, "Mill", parent: "ann")
    _ = add_pupil(office, "Ben", 7, "Mill", parent: "bo")
    _ = add_pupil(office, "Dee", 8, "Farm", parent: "di")
    challenge(parent_of(office, "cy", "Cal", 7, "Church"), mill_lane)
    (member, _) = invited("mo", :committee)

    since = checkpoint()
    rule(member, mill_lane, :from_age(8))
    wait(1m)
    to_ann = letter_to("ann", since)
    expect to_ann.starts_with(
      "The committee has ruled Mill Lane, from Gate to Mill, unsafe under age 8."
    )
    expect to_ann.contains("now gets the bus") and not to_ann.contains("Ada")
    expect letter_to("bo", since).contains("a different route")
    expect letter_to("cy", since).contains("This answers your challenge.")
    expect letter_to("di", since) == ""

    later = checkpoint()
    rule(member, mill_lane, :any_age)
    wait(1m)
    expect letter_to("ann", later).contains("no longer gets the bus")
      and letter_to("cy", later) == ""
  })
}
