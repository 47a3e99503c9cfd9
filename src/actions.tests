// What the office, a parent or the committee does in a scene, in any district. Each office change
// is looked at and confirmed, as on the page.
import calls { Edit, ExportCall, Seen }
import email { Email }
import server/scenarios { TestClient }
import ../share/limits { Limits }
import ../share/measures { Age, Meters, Name, NoticeDays, Reason, Walkers }
import ./account { joined }
import ./appeals
import ./challenges
import ./corners { CornerDetails }
import ./notice_list
import ./notices
import ./proposals { Proposal }
import ./pupils { PupilDetails }
import ./road_map
import ./rulings
import ./school_year
import ./schools { SchoolDetails }
import ./splitting
import ./stretches { NewStretch, StretchDetails }

// Looks at who a change would affect, and returns what confirms it.
pub fn look(office: TestClient, proposal: Proposal) -> Text? {
  office.send(Server.proposals.preview(proposal)).fingerprint
}

pub fn add_corner(office: TestClient, name: Name, x: Int = 0, y: Int = 0) -> Int {
  office.send(Server.corners.add(CornerDetails { name, x, y }))
}

pub fn add_stretch(office: TestClient, road: Name, from: Int, to: Int, meters: Meters) -> Int {
  office.send(Server.stretches.add(road, from, to, meters)) catch refusal {
    if refusal.code != "look_first" { fail refusal }
    shown = look(office, :add_stretch(NewStretch { road, from, to, meters }))
    office.send(Server.stretches.add(road, from, to, meters, shown))
  }
}

pub fn add_school(office: TestClient, name: Name, corner: Str) -> Int {
  office.send(Server.schools.add(SchoolDetails { name, corner }))
}

// `parent` is the name that the parent joins with. Without `school`, it's the first that was
// listed.
pub fn add_pupil(
  office: TestClient,
  name: Name,
  age: Age,
  home: Str,
  parent: Str = "nobody",
  school: Str? = none,
) -> Text {
  address = Email.read("{parent}@example.com")
  office.send(Server.pupils.add(PupilDetails {
    name,
    age,
    home,
    school: school else office.send(Server.schools.list())[0].details.name,
    parent: address,
    other_parent: none,
  }))
}

pub fn edit_pupil(office: TestClient, id: Str, make_edit: fn(edit PupilDetails)) {
  was = office.send(Server.pupils.details(id))
  var now = copy was
  make_edit(edit now)
  _ = office.send(Server.pupils.update(id, Edit.of(was, now), look(office, :edit_pupil(id, now))))
}

pub fn remove_pupil(office: TestClient, id: Str) {
  office.send(Server.pupils.remove(id, Seen.of(office.send(Server.pupils.details(id)))))
}

pub fn close(office: TestClient, stretch: Int) {
  edit_stretch(office, stretch, it => { it.is_closed = true })
}

pub fn reopen(office: TestClient, stretch: Int) {
  edit_stretch(office, stretch, it => { it.is_closed = false })
}

pub fn set_length(office: TestClient, stretch: Int, meters: Meters) {
  edit_stretch(office, stretch, it => { it.meters = meters })
}

pub fn edit_stretch(office: TestClient, id: Int, make_edit: fn(edit StretchDetails)) {
  was = office.send(Server.stretches.details(id))
  var now = copy was
  make_edit(edit now)
  _ = office.send(
    Server.stretches.update(id, Edit.of(was, now), look(office, :edit_stretch(id, now)))
  )
}

pub fn remove_stretch(office: TestClient, id: Int) {
  seen = Seen.of(office.send(Server.stretches.details(id)))
  office.send(Server.stretches.remove(id, seen, look(office, :remove_stretch(id))))
}

pub fn set_younger_limit(office: TestClient, younger: Meters) {
  edit_limits(office, it => { it.younger = younger })
}

pub fn set_older_limit(office: TestClient, older: Meters) {
  edit_limits(office, it => { it.older = older })
}

fn edit_limits(office: TestClient, make_edit: fn(edit Limits)) {
  was = office.send(Server.schools.walking_limits())
  var now = copy was
  make_edit(edit now)
  _ = office.send(Server.schools.set_limits(Edit.of(was, now), look(office, :set_limits(now))))
}

// Moves the first one that was listed.
pub fn move_school(office: TestClient, corner: Str, renamed: Name? = none) {
  was = copy office.send(Server.schools.list())[0]
  now = SchoolDetails { name: renamed else was.details.name, corner }
  shown = look(office, :edit_school(was.id, now))
  _ = office.send(Server.schools.update(was.id, Edit.of(was.details, now), shown))
}

pub fn start_year(office: TestClient) {
  seen = Seen.of(office.send(Server.school_year.forecast()).last_started)
  office.send(Server.school_year.start(seen, look(office, :start_year)))
}

pub fn set_period(office: TestClient, days: NoticeDays) {
  was = office.send(Server.notices.period())
  _ = office.send(Server.notices.set_period(Edit.of(was, days)))
}

// Reads the pupil's notice now, and returns a record of telling the family that can be sent later.
pub fn telling_call(office: TestClient, pupil: Str) -> ExportCall<()> {
  listed = office.send(Server.notice_list.running()).first_where(it => it.id == pupil)
  some(:untold(_, if_told)) = listed?.standing else panic("the family is untold")
  Server.notice_list.record_told(pupil, Seen.of(if_told))
}

// Reads the stretch now, and returns a split of it that can be sent later.
pub fn split_call(
  reader: TestClient,
  stretch: Int,
  name: Name,
  end: Int,
  distance: Int,
) -> ExportCall<(Int, Int)> {
  seen = Seen.of(reader.send(Server.stretches.details(stretch)))
  Server.splitting.split(stretch, seen, name, end, distance)
}

// Puts a child on the register, and has their parent join.
pub fn parent_of(office: TestClient, name: Str, child: Name, age: Age, home: Str) -> TestClient {
  _ = add_pupil(office, child, age, home, parent: name)
  joined(name)
}

pub fn challenge(parent: TestClient, stretch: Int, reason: Reason = "It has no sidewalk.") {
  seen = Seen.of(parent.send(Server.road_map.one_stretch(stretch)).rulings_made)
  parent.send(Server.challenges.make(stretch, seen, :no_sidewalk, reason))
}

// Reads the case now, and returns a ruling on it that can be sent later.
pub fn ruling_call(reader: TestClient, stretch: Int, walkers: Walkers) -> ExportCall<()> {
  seen = Seen.of(reader.send(Server.appeals.case_for(stretch)).fingerprint)
  Server.rulings.make(stretch, seen, walkers, "We walked it ourselves.")
}

pub fn rule(member: TestClient, stretch: Int, walkers: Walkers) {
  member.send(ruling_call(member, stretch, walkers))
}
