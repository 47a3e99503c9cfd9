import calls { Edit, Seen }
import email { Email }
import time
import server/access_test { Customer }
import server/scenarios { TestClient, anonymous }
import server/two_worlds
import ../share/limits { usual_limits }
import ./account { joined, signed_in }
import ./actions { add_pupil, parent_of }
import ./main { play }
import ./people { invited }
import ./pupils { PupilDetails }
import ./challenges
import ./notice_list { IfTold }
import ./notices
import ./pasting
import ./proposals
import ./reset
import ./road_map
import ./rulings
import ./sample
import ./school_year
import ./schools { SchoolDetails }
import ./splitting
import ./stretches { StretchDetails }
import ./village { Village }

// This fails if a user can see or change what's another's, or use what's only for staff. It finds
// each export by itself. What the app is meant to share is listed here.
test "each route keeps users apart" with scenarios {
  set_time_limit(5m)
  access_test.run(in_the_village, set_up_users, [
    :shared("/_calls/account/join"),
    :shared("/_calls/reset/*"),
    :shared("/_calls/road_map/*"),
    :shared("/_calls/rulings/in_force"),
    :shared("/_calls/rulings/on_stretch"),
    :shared("/_calls/schools/list"),
    :shared("/_calls/schools/walking_limits"),

    // The roads are nobody's own, so any parent may challenge any stretch.
    :shared_input("POST /_calls/challenges/make", "stretch_id"),
  ])
}

// The test above lets a `:shared` route send anything. This one plays a scene twice, changing only
// a secret, and fails if any route then sends an outsider something different.
test "only an admin can tell what a member's email address is" with scenarios {
  set_time_limit(5m)
  two_worlds.run(play, worlds => {
    (admin, (bo, _)) = (signed_in("admin"), invited("bo"))
    _ = worlds.secretly_either(
      owner: admin,
      outsiders: [bo, anonymous()],
      () => admin.post_call(Server.people.invite("Ann", "ann@example.com", :parent)),
      () => admin.post_call(Server.people.invite("Ann", "amy@example.com", :parent)),
    )
    try_staff_writes(bo, stretch: 1, pupil: "ada")
  })
}

test "a parent can't tell that another family has a child on the register" with scenarios {
  set_time_limit(5m)
  two_worlds.run(play, worlds => {
    Village { office, mill_lane, .. } = village.build()
    (bo, _) = (parent_of(office, "bo", "Ben", 7, "Farm"), joined("ann"))
    added = worlds.secretly(
      owner: office,
      outsiders: [copy bo, anonymous()],
      () => office.post_call(Server.pupils.add(ada())),
    )

    // A child's id mustn't count the pupils who were added before them.
    _ = add_pupil(office, "Bea", 9, "Mill", parent: "bo")
    try_staff_writes(bo, stretch: mill_lane, pupil: added.text_at(""))

    // The ruling gives both children a ride, and Bo may only learn of Ben's.
    actions.challenge(bo, mill_lane)
    actions.rule(invited("mo", :committee).0, mill_lane, :nobody)
  })
}

test "a parent can't tell that another family's child is on notice" with scenarios {
  set_time_limit(5m)
  two_worlds.run(play, worlds => {
    Village { office, mill_lane, .. } = village.build()
    actions.set_younger_limit(office, 1000)
    (bo, _) = (parent_of(office, "bo", "Ben", 7, "Farm"), joined("ann"))
    pupil = office.send(Server.pupils.add(ada()))
    moved = PupilDetails { ..ada(), home: "Mill" }
    moving = Server.pupils.update(
      pupil,
      Edit.of(ada(), moved),
      actions.look(office, :edit_pupil(pupil, moved)),
    )
    _ = worlds.secretly(
      owner: office,
      outsiders: [copy bo, anonymous()],
      () => office.post_call(moving),
    )

    // Ben then gets a notice of his own, and a new corner gets the next public number.
    actions.set_younger_limit(office, 1600)
    _ = actions.add_corner(office, "Pond")
    scenarios.wait(1m)
    try_staff_writes(bo, stretch: mill_lane, pupil: pupil)
  })
}

test "a parent can't tell that another has challenged a stretch" with scenarios {
  set_time_limit(5m)
  two_worlds.run(play, worlds => {
    Village { office, mill_lane, .. } = village.build()
    (ann, bo) =
      (parent_of(office, "ann", "Ada", 7, "Farm"), parent_of(office, "bo", "Ben", 7, "Farm"))
    challenging = Server.challenges.make(mill_lane, Seen.of(0), :traffic, "Speeding.")
    _ = worlds.secretly(
      owner: ann,
      outsiders: [copy bo, anonymous()],
      () => ann.post_call(challenging),
    )
    bo.send(challenging)
    bo.send(Server.challenges.withdraw(mill_lane, 0))

    // `two_worlds` can't make up a mailed code.
    since = scenarios.checkpoint()
    office.send(Server.people.invite("Cy", "cy@example.com", :parent))
    bo.send(Server.reset.set_password(account.mailed_code("cy", since), "a-password"))
    try_staff_writes(bo, stretch: mill_lane, pupil: "ada")
  })
}

test "a parent can't tell whose challenge a ruling answered, even if they share a child"
    with scenarios {
  set_time_limit(5m)
  two_worlds.run(play, worlds => {
    Village { office, mill_lane, .. } = village.build()
    _ = office.send(Server.pupils.add(PupilDetails {
      ..ada(),
      other_parent: Email.read("bo@example.com"),
    }))

    (ann, bo, (member, _)) = (joined("ann"), joined("bo"), invited("mo", :committee))
    _ = worlds.secretly(
      owner: ann,
      outsiders: [copy bo, anonymous()],
      () => ann.post_call(Server.challenges.make(mill_lane, Seen.of(0), :traffic, "Speeding.")),
    )
    actions.challenge(bo, mill_lane)
    actions.rule(member, mill_lane, :from_age(8))
    actions.challenge(bo, mill_lane)
    try_staff_writes(bo, stretch: mill_lane, pupil: "ada")
  })
}

fn ada() -> PupilDetails {
  PupilDetails {
    name: "Ada",
    age: 6,
    home: "Farm",
    school: "Village School",
    parent: Email.read("ann@example.com"),
    other_parent: none,
  }
}

// `two_worlds` can't make up arguments for these. Each is aimed at the secret, so that a check that
// came before the one of the caller's role would give it away.
fn try_staff_writes(outsider: TestClient, stretch: Int, pupil: Str) {
  mill_lane = StretchDetails { road: "Mill Lane", meters: 700, is_closed: false }
  if_told = IfTold { notice: "", last_day: time.Date { year: 2027, month: 3, day: 15 } }
  replies = [
    outsider.post_call(Server.rulings.make(stretch, Seen.of(""), :nobody, "A guess.")),
    outsider.post_call(Server.pupils.add(ada())),
    outsider.post_call(Server.pupils.update(pupil, Edit.of(ada(), PupilDetails {
      ..ada(),
      age: 7,
    }))),
    outsider.post_call(Server.pasting.save("Ada,6,Farm,Village School,ann@example.com")),
    outsider.post_call(Server.sample.load()),
    outsider.post_call(Server.schools.add(SchoolDetails {
      name: "Village School",
      corner: "Farm",
    })),
    outsider.post_call(Server.schools.set_limits(Edit.of(usual_limits, usual_limits))),
    outsider.post_call(Server.school_year.start(Seen.of(none))),
    outsider.post_call(Server.notice_list.record_told(pupil, Seen.of(if_told))),
    outsider.post_call(Server.proposals.preview(:edit_pupil(pupil, ada()))),
    outsider.post_call(Server.proposals.preview(:paste("Ada,9,Farm,Village School"))),
    outsider.post_call(Server.notices.set_period(Edit.of(14, 7))),
    outsider.post_call(Server.stretches.add("Road", 1, 2, 100)),
    outsider.post_call(Server.splitting.split(stretch, Seen.of(mill_lane), "Pond", 2, 100)),
  ]

  expect replies.all(reply => reply.status() == 403)
}

const only_for_staff: List<Text> = [
  "/_calls/people/*", "/_calls/appeals/*", "/_calls/corners/*", "/_calls/school_year/*",
  "/_calls/pasting/*", "/_calls/sample/*", "/_calls/rulings/make", "/_calls/pupils/*",
  "/_calls/results/everyone", "/_calls/stretches/*", "/_calls/schools/add",
  "/_calls/schools/update", "/_calls/schools/remove", "/_calls/schools/set_limits",
  "/_calls/splitting/*", "/_calls/notices/*", "/_calls/notice_list/*", "/_calls/proposals/*",
]

// These list what a role may use after `except`, so that a route that's added later is refused too.
const not_for_officers = "/_calls/people/* /_calls/rulings/make"
const not_for_the_committee = """
  /_calls/* except /_calls/account/* /_calls/reset/* /_calls/session /_calls/sign_out
  /_calls/road_map/* /_calls/schools/list /_calls/schools/walking_limits
  /_calls/results/* /_calls/directions/* /_calls/challenges/* /_calls/appeals/*
  /_calls/rulings/*
  """

// Both parents live in one village, since its roads are nobody's own.
fn in_the_village(scene: fn()) {
  play(() => {
    _ = village.build()
    scene()
  })
}

// This is called for each of two parents, on one server.
fn set_up_users(name: Str) -> Customer {
  (parent, signed_out, admin) = (joined(name), joined("old-{name}"), signed_in("admin"))
  expect signed_out.post("/_calls/sign_out", "").status() == 204
  (officer, _) = invited("officer-{name}", :officer)
  (member, _) = invited("member-{name}", :committee)
  (leaver, leaver_id) = invited("left-{name}", :officer)

  // A ruling rightly shows to every family on its road, so the two walk different ones.
  (home, road) = if name == access_test.names[0] {
    ("Mill", "Mill Lane")
  } else {
    ("Church", "High Street")
  }

  roads = parent.send(Server.road_map.whole()).stretches
  stretch = roads.first_where(it => it.road == road)?.id else panic("it's in the village")
  _ = add_pupil(officer, "Child of {name}", 7, home, parent: name)
  _ = officer.send(Server.pupils.add(PupilDetails {
    ..ada(),
    name: "Stepchild of {name}",
    home,
    parent: Email.read("partner-of-{name}@example.com"),
    other_parent: Email.read("{name}@example.com"),
  }))

  actions.challenge(parent, stretch, reason: "Withdrawn by {name}")
  parent.send(Server.challenges.withdraw(stretch, 0))
  actions.challenge(parent, stretch, reason: "Seen by {name}")
  actions.rule(member, stretch, :from_age(6))
  actions.challenge(parent, stretch, reason: "Seen again by {name}")
  Customer {
    people: [parent],
    staff: [copy admin, copy officer, copy member],  // They may see every family's data.
    staff_only: only_for_staff,
    refused: [
      (signed_out, "/_calls/account/me"),
      (officer, not_for_officers),
      (copy admin, "/_calls/rulings/make"),
      (member, not_for_the_committee),
    ],
    leavers: [(leaver, admin.new_call(Server.people.set_disabled(leaver_id, true)))],
  }
}
