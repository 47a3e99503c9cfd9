// What a ruling on one stretch would do to one pupil. The page works this out for each age that a
// committee member tries.
import ./measures { Age, Walkers }
import ./outcomes { Outcome }

// A ruling can only let a pupil walk the stretch or keep them off it, so these cover every ruling.
pub data Stake { age: Age, if_allowed: Outcome, if_barred: Outcome }

pub fn Stake.under(self, walkers: Walkers) -> Outcome {
  claim if walkers is :any_age { result == @if_allowed }
  claim if walkers is :nobody { result == @if_barred }
  claim if walkers is :from_age(youngest) {
    result == if @age < youngest { @if_barred } else { @if_allowed }
  }

  if walkers.include(@age) { @if_allowed } else { @if_barred }
}

pub type Effect = gains_ride | loses_ride | walks_farther | walks_less | still_rides | unchanged

pub fn effect(before: Outcome, after: Outcome) -> Effect {
  claim (result is :gains_ride) == (after.qualifies() and not before.qualifies())
  claim (result is :loses_ride) == (before.qualifies() and not after.qualifies())
  claim (result is :unchanged) == (before == after)

  if before == after { return :unchanged }
  match (before, after) {
    (:walks(was), :walks(now)) => if now > was { :walks_farther } else { :walks_less }
    (:walks(_), _) => :gains_ride
    (_, :walks(_)) => :loses_ride
    else => :still_rides
  }
}

expect effect(:walks(700), :walks(1400)) == :walks_farther
expect effect(:walks(1400), :walks(700)) == :walks_less
expect effect(:too_far(4000), :no_safe_walk) == :still_rides
