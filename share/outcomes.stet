// Whether a child qualifies for the bus, and why. One who doesn't may still ride, on notice.
import time { Date }

// The numbers are the length of the child's shortest safe walk, in meters.
pub type Outcome = walks(Int) | too_far(Int) | no_safe_walk

pub fn Outcome.qualifies(self) -> Bool {
  claim result == (self is :too_far(_) | :no_safe_walk)

  self is not :walks(_)
}

pub fn Outcome.meters(self) -> Int? {
  match self {
    :walks(meters) | :too_far(meters) => meters
    :no_safe_walk => none
  }
}

// A child who no longer qualifies rides on. They have no last day until their family has been told.
pub data OnNotice { last_day: Date? }
