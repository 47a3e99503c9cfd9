// How far the district lets children walk.
import json { Json }
import ./measures { Age, Meters }

// Children from the age `older_from` get the second limit.
pub data Limits { younger: Meters, older_from: Age, older: Meters }

pub Limits is Json

// What a new district starts with, which is about one mile and two.
pub const usual_limits = Limits { younger: 1600, older_from: 9, older: 3200 }

pub fn Limits.at(self, age: Age) -> Meters {
  claim if age < @older_from { result == @younger } else { result == @older }

  if age >= @older_from { @older } else { @younger }
}
