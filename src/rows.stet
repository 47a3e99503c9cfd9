// The kinds of row that the server saves. state.stet has the tables, and the rules for changing
// them.
import ../share/hazards { Hazard }
import ../share/measures { Across, Age, Down, Meters, Name, Reason, Walkers }

// `x` and `y` only say where the map draws it. A walk is measured by its stretches' lengths.
pub data Corner { name: Name, x: Across, y: Down }

pub data School { name: Name, corner: Int }

// A stretch is walked both ways, so the order of its corners means nothing.
pub data Stretch {
  id: Int,
  road: Name,
  from: Int,
  to: Int,
  meters: Meters,
  is_closed: Bool = false,
  walkers: Walkers = :any_age,  // as the latest ruling says
  rulings_made: Int = 0,
} where from != to

pub fn Stretch.touches(self, corner: Int) -> Bool { @from == corner or @to == corner }

pub fn Stretch.other_end(self, corner: Int) -> Int {
  claim if corner == @from { result == @to }
  claim if corner == @to { result == @from }

  if corner == @from { @to } else { @from }
}

// A pair of corners, which is the same whichever comes first.
pub fn ends(from: Int, to: Int) -> (Int, Int) { (min(from, to), max(from, to)) }

// `home` is a corner, and `parents` are email addresses.
pub data Pupil { name: Name, age: Age, home: Int, school: Int, parents: List<Text> }

// The stretch, and the ruling's number among those on it, from 1.
pub type RulingKey = (Int, Int)

// `member` is the id of the committee member who made it.
pub data Ruling { walkers: Walkers, reason: Reason, member: Text, made_at: Moment }

// The stretch, how many rulings it had when it was challenged, and the parent's id. So the next
// ruling on a stretch answers all the challenges that are waiting, without editing any of them.
pub type ChallengeKey = (Int, Int, Text)

pub data Challenge { hazard: Hazard, reason: Reason, made_at: Moment }
