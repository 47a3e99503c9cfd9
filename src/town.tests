// A town whose highway has been ruled unsafe under 12, in answer to Ann's challenge. So her Ada,
// who is 6, gets the bus, and her Ben, who is 10, walks 1,800 m.
//
//   Home ─────────────1,000 (Highway)───────────── Gate, where the school is
//     └──900 (Back Lane)── Park ──900 (Park Road)───┘
import time
import server/scenarios { TestClient, checkpoint, wait }
import ../share/outcomes { OnNotice, Outcome }
import ./account { joined, signed_in }
import ./actions { add_corner, add_pupil, add_school, add_stretch, challenge, rule }
import ./people { invited }
import ./results

pub data Town {
  office: TestClient,
  ann: TestClient,
  member: TestClient,
  home: Int,
  gate: Int,
  park: Int,
  highway: Int,
  back_lane: Int,
  park_road: Int,
  ada: Text,
  ben: Text,
}

pub fn build() -> Town {
  office = signed_in("admin")
  (home, gate) = (add_corner(office, "Home", 100, 100), add_corner(office, "Gate", 900, 300))
  park = add_corner(office, "Park", 500, 600)
  highway = add_stretch(office, "Highway", home, gate, 1000)
  back_lane = add_stretch(office, "Back Lane", home, park, 900)
  park_road = add_stretch(office, "Park Road", park, gate, 900)
  _ = add_school(office, "Hill School", "Gate")
  ada = add_pupil(office, "Ada Bell", 6, "Home", parent: "ann")
  ben = add_pupil(office, "Ben Bell", 10, "Home", parent: "ann")
  (ann, (member, _)) = (joined("ann"), invited("mo", :committee))
  challenge(ann, highway)
  rule(member, highway, :from_age(12))
  wait(1m)  // Ann's letter goes.
  Town { office, ann, member, home, gate, park, highway, back_lane, park_road, ada, ben }
}

// Each pupil's, in the order that they were listed.
pub fn outcomes(office: TestClient) -> List<Outcome> {
  office.send(Server.results.everyone()).map(it => it.outcome)
}

// Each pupil's too, as "untold", a last day, or "" if they aren't on notice.
pub fn notices_in(office: TestClient) -> List<Text> {
  office.send(Server.results.everyone()).map(it => match it.notice {
    none => ""
    some(OnNotice { last_day: none }) => "untold"
    some(OnNotice { last_day: some(day) }) => "{day}"
  })
}

// Takes a time such as "2027-03-15T23:59:00Z".
pub fn wait_until(moment: Str) {
  wait(Duration.from_ms((time.parse(moment) else panic("that's no time")).ms() - checkpoint().at))
}
