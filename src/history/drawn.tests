// What a history is drawn from: its roads, its children and its steps.
import email { Email }
import ../../share/measures { Name, NoticeDays, Walkers }
import ../pupils { PupilDetails }
import ./plain_district { Child, Person }

// There are few of each, so that walks often tie, and are often exactly as long as a limit.
pub type Corner = Int where 0 <= it <= 4
pub type Blocks = Int where 1 <= it <= 4
pub type School = Int where 0 <= it <= 1
pub type NearNine = Int where 7 <= it <= 10
pub type Pick = Int where 0 <= it <= 9  // one of the roads or the children, counting round

pub const meters_per_block = 400

pub table Spelling | typed: Name      | meant: Str {
  usual            | "High Road"      | "High Road"
  careless         | " high  ROAD"    | "High Road"
  unbroken         | "High\u{a0}Road" | "High Road"
  other_road       | "Low Road"       | "Low Road"
}

pub table Distance | meters: Int {
  a_block          | 400
  a_step           | 1
  nearly_a_block   | 399
  two_blocks       | 800
  zero             | 0
}

// A notice often ends just before or just after a pause.
pub table Period | days: NoticeDays {
  a_week         | 7
  eight_days     | 8
  two_weeks      | 14
}

pub table Pause | days: Int {
  a_week        | 7
  a_day         | 1
  eight_days    | 8
}

pub data DrawnSplit { road: Pick, is_from_far_end: Bool, distance: Distance, moves_in: Pick }

pub data DrawnRoad { from: Corner, to: Corner, blocks: Blocks, name: Spelling }

pub data DrawnChild {
  age: NearNine,
  home: Corner,
  school: School,
  parent: Person?,
  other_parent: Person?,
}

pub data DrawnRow { drawn: DrawnChild, has_other_name: Bool, gives_addresses: Bool }
pub type DrawnRows = List<DrawnRow> where 1 <= it.size <= 3

pub type Step =
  | add_road(DrawnRoad)
  | edit_road(Pick, Blocks, is_closed: Bool)
  | remove_road(Pick)
  | split_road(DrawnSplit)
  | add_child(DrawnChild)
  | edit_child(Pick, DrawnChild)
  | remove_child(Pick)
  | paste(DrawnRows)
  | move_school(School, Corner)
  | set_limits(younger: Blocks, older_from: NearNine, older: Blocks)
  | new_year
  | restart
  | set_period(Period)
  | pause(Pause, is_stopped: Bool)
  | set_relay(refuses: Bool)
  | record_told(Pick)
  | challenge(Person, Pick)
  | withdraw(Person, Pick)
  | read_case(Pick)
  | rule(Ruler, Pick, Verdict)
  | rule_on_case_read(Ruler, Verdict)

pub type Ruler = mo | nell | ann

pub table Verdict | walkers: Walkers {
  unsafe_for_all  | :nobody
  from_three      | :from_age(3)
  from_eight      | :from_age(8)
  from_nine       | :from_age(9)
  from_ten        | :from_age(10)
  safe            | :any_age
}

fn address_of(parent: Person?) -> Email? { Email.read("{(try parent).name}@example.com") }

pub fn DrawnChild.details(self) -> PupilDetails {
  PupilDetails {
    name: "Pupil",
    age: @age,
    home: "{@home}",
    school: "{@school}",
    parent: address_of(@parent),
    other_parent: address_of(@other_parent),
  }
}

pub fn DrawnChild.with_id(self, id: Str) -> Child {
  parents = Person.all.filter(it => it == @parent or it == @other_parent)
  Child { id, age: @age, home: @home, school: @school, parents }
}

pub fn DrawnRow.child(self) -> Child {
  listed = @drawn.with_id("")
  Child {
    ..listed,
    name: if @has_other_name { "Pupil Two" } else { "Pupil" },
    parents: if @gives_addresses { listed.parents } else { [] },
  }
}

pub fn as_row(child: Child) -> Text {
  addresses = child.parents.reversed().map(it => ", {it.name}@EXAMPLE.com")
  "{child.name}, {child.age}, {child.home}, {child.school}{addresses.join("")}"
}
