// The kinds of row that the server saves. state.stet has the tables, and the rules for changing
// them.
import time { Date }
import ../share/hazards { Hazard }
import ../share/measures { Across, Age, Down, Meters, Name, Reason, Walkers }

// `x` and `y` only say where the map draws it. A walk is measured by its stretches' lengths.
pub data Corner { name: Name, x: Across, y: Down }

pub data School { name: Name, corner: Int }

// A stretch is walked both ways, so the order of its corners means nothing.
pub data Stretch {
  id: Int,
  road: Name,
  from: Int,
  to: Int,
  meters: Meters,
  is_closed: Bool = false,
  walkers: Walkers = :any_age,  // as the latest ruling says
  rulings_made: Int = 0,        // including those that it inherited
  // the rulings of the stretch that it was split from, oldest first
  inherited: List<RulingKey> = [],
} where from != to

pub fn Stretch.touches(self, corner: Int) -> Bool { @from == corner or @to == corner }

pub fn Stretch.other_end(self, corner: Int) -> Int {
  claim if corner == @from { result == @to }
  claim if corner == @to { result == @from }

  if corner == @from { @to } else { @from }
}

// A ruling stays saved under the stretch that it was made on, even once that has been split.
pub fn Stretch.ruling_key(self, number: Int) -> RulingKey {
  @inherited.get(number - 1) else (@id, number)
}

// Gives the oldest first.
pub fn Stretch.ruling_keys(self) -> List<RulingKey> {
  List.filled_by(@rulings_made, at => @ruling_key(at + 1))
}

// A stretch that's no longer on the map, as it was, and the ids of the two that took its place.
pub data Split { whole: Stretch, halves: (Int, Int) }

// Whether the two run end to end between this stretch's corners, and are otherwise just like it.
pub fn Stretch.is_split_into(self, first: Stretch, second: Stretch) -> Bool {
  (first.from, first.to, second.to) == (@from, second.from, @to)
    and first.meters + second.meters == @meters
    and first.takes_after(self)
    and second.takes_after(self)
}

fn Stretch.takes_after(self, whole: Stretch) -> Bool {
  @road == whole.road
    and (@is_closed, @walkers) == (whole.is_closed, whole.walkers)
    and @rulings_made == whole.rulings_made
    and @inherited == whole.ruling_keys()
}

// A pair of corners, which is the same whichever comes first.
pub fn ends(from: Int, to: Int) -> (Int, Int) { (min(from, to), max(from, to)) }

// `home` is a corner, and `parents` are email addresses.
pub data Pupil { name: Name, age: Age, home: Int, school: Int, parents: List<Text> }

// A child who has stopped qualifying keeps the bus on one of these. It gets a new `id` whenever
// it's given, so that a letter about an earlier one can't count as telling the family.
pub data Notice { id: Text, given_at: Moment, last_day: Date, telling: Telling }

// `awaited` has the addresses that the relay hasn't refused, and `officer` is a user's id.
pub type Telling = untold(awaited: List<Text>) | by_letter | in_person(officer: Text)

pub fn Notice.is_told(self) -> Bool { @telling is not :untold(_) }

// The stretch, and the ruling's number among those on it, from 1.
pub type RulingKey = (Int, Int)

// `member` is the id of the committee member who made it.
pub data Ruling { walkers: Walkers, reason: Reason, member: Text, made_at: Moment }

// The stretch, how many rulings it had when it was challenged, and the parent's id. So the next
// ruling on a stretch answers all the challenges that are waiting, without editing any of them.
pub type ChallengeKey = (Int, Int, Text)

pub data Challenge { hazard: Hazard, reason: Reason, made_at: Moment }
