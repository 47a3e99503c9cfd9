import server/scenarios { wait }
import ./main { play }
import ./people { invited }
import ./village { Village, add_pupil, challenge, parent_of }

with scenarios

test "a case has just the pupils whose walk depends on the stretch, and both of their results" {
  play(() => {
    Village { office, mill_lane, farm_track, .. } = village.build()
    _ = add_pupil(office, "Ada", 7, "Farm")
    _ = add_pupil(office, "Ben", 10, "Mill")
    _ = add_pupil(office, "Cal", 7, "Church")
    (member, _) = invited("mo", :committee)

    lane = member.send(Server.appeals.case_for(mill_lane)).dependents
    expect lane.map(it => (it.pupil.name, it.stake)) == [
      ("Ada", Stake { age: 7, if_allowed: :walks(1600), if_barred: :too_far(2300) }),
      ("Ben", Stake { age: 10, if_allowed: :walks(700), if_barred: :walks(1400) }),
    ]

    track = member.send(Server.appeals.case_for(farm_track)).dependents
    expect track.map(it => it.stake.if_barred) == [:no_safe_walk]
  })
}

test "the queue starts with the longest wait, and counts only the children who are on foot" {
  play(() => {
    Village { office, farm, mill_lane, high_street, .. } = village.build()
    _ = village.add_stretch(office, "Far Road", village.add_corner(office, "Far"), farm, 5000)
    (ann, bo) =
      (parent_of(office, "ann", "Ada", 7, "Farm"), parent_of(office, "bo", "Ben", 9, "Far"))
    challenge(bo, high_street)
    wait(1h)
    challenge(ann, mill_lane)
    challenge(bo, mill_lane)

    queue = office.send(Server.appeals.waiting())
    expect queue.map(it => (it.stretch.road, it.challenges.size, it.walked_by))
      == [("High Street", 1, 0), ("Mill Lane", 2, 1)]
    expect ann.send(Server.appeals.waiting()) fails e and e.kind is :forbidden
    expect ann.send(Server.appeals.case_for(mill_lane)) fails e and e.kind is :forbidden
  })
}
