import server/scenarios
import ./main { play }
import ./village { Village, add_stretch }

with scenarios

test "a stretch joins two different corners that nothing else joins" {
  play(() => {
    Village { office, mill, gate, .. } = village.build()
    expect add_stretch(office, "Loop", mill, mill, 5) fails e
      and e.message == "Choose two different corners."
    expect add_stretch(office, "Nowhere", mill, 999, 5) fails e
      and e.message == "That corner isn't on the map."
    (from, to) = each((mill, gate), (gate, mill))
    expect add_stretch(office, "Again", from, to, 5) fails e
      and e.message.starts_with("Mill Lane already joins those corners.")
  })
}

test "a screen that's out of date can't overwrite or remove a stretch" {
  play(() => {
    Village { office, mill_lane, .. } = village.build()
    was = office.send(Server.stretches.details(mill_lane))
    _ = office.send(Server.stretches.update(mill_lane, Edit.of(was, StretchDetails {
      ..was,
      meters: 750,
    })))

    late = Edit.of(was, StretchDetails { ..was, meters: 10 })
    expect office.send(Server.stretches.update(mill_lane, late)) fails e
      and e.code == "changed_elsewhere"
    expect office.send(Server.stretches.remove(mill_lane, Seen.of(was))) fails e
      and e.code == "changed_elsewhere"
    expect office.send(Server.stretches.details(mill_lane)).meters == 750
  })
}
