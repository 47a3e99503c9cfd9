// The words for things that several screens show.
import ../../share/distances
import ../../share/measures { Walkers }
import ../../share/outcomes { Outcome }
import ../../src/results { PupilResult }
import ../../src/road_map { MapStretch }
import ../../src/roles { Role }

pub table role(held: Role) -> Str {
  :parent    => "Parent"
  :committee => "Committee member"
  :officer   => "Transportation officer"
  :admin     => "Admin"
}

pub fn ends(it: MapStretch) -> Text { "{it.from.name} to {it.to.name}" }

// A road may have many stretches, so this gives the corners too.
pub fn stretch(it: MapStretch) -> Text { "{it.road}, {ends(it)}" }

pub fn walkers(allowed: Walkers) -> Text {
  match allowed {
    :any_age => "Any age"
    :from_age(age) => "Age {age} and up"
    :nobody => "Unsafe at every age"
  }
}

pub fn standing(it: MapStretch) -> Text {
  if it.is_closed { "Closed" } else { walkers(it.walkers) }
}

// A child on notice counts as a rider, though they no longer qualify.
pub fn result(pupil: PupilResult) -> Str {
  if pupil.notice is not none { return "Bus: on notice" }
  match pupil.outcome {
    :walks(_) => "Walks"
    :too_far(_) => "Bus: too far"
    :no_safe_walk => "Bus: no safe walk"
  }
}

pub fn outcome(decided: Outcome) -> Text {
  match decided {
    :walks(meters) => "Walks {distances.meters(meters)}"
    :too_far(meters) => "Bus, {distances.meters(meters)} is too far"
    :no_safe_walk => "Bus, no safe walk"
  }
}

pub fn signed(number: Int) -> Text {
  if number < 0 { "−{-number}" } else { "+{number}" }
}
