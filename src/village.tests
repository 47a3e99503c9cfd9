// A district that's small enough to work out by hand, which most scenes start from.
//
//   Farm ──900── Mill ─────700 (Mill Lane)───── Gate, where the school is
//                  └──600── Church ──────800──────┘
import server/scenarios { TestClient }
import ./account { signed_in }
import ./actions { add_corner, add_school, add_stretch }

pub data Village {
  office: TestClient,
  farm: Int,
  mill: Int,
  church: Int,
  gate: Int,
  farm_track: Int,
  mill_lane: Int,
  church_walk: Int,
  high_street: Int,
  school: Int,
}

pub fn build() -> Village {
  office = signed_in("admin")
  (farm, mill) = (add_corner(office, "Farm", 100, 200), add_corner(office, "Mill", 400, 200))
  (church, gate) = (add_corner(office, "Church", 600, 500), add_corner(office, "Gate", 900, 200))
  farm_track = add_stretch(office, "Farm Track", farm, mill, 900)
  mill_lane = add_stretch(office, "Mill Lane", gate, mill, 700)
  church_walk = add_stretch(office, "Church Walk", mill, church, 600)
  high_street = add_stretch(office, "High Street", church, gate, 800)
  school = add_school(office, "Village School", "Gate")
  Village {
    office,
    farm,
    mill,
    church,
    gate,
    farm_track,
    mill_lane,
    church_walk,
    high_street,
    school,
  }
}
