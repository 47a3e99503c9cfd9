// Every ruling that could be made, as a bar of the rides that it would give or take away.
import ../../share/measures { Walkers, oldest_age, youngest_age }
import ../../src/appeals { Dependent }
import ./impact
import ./wording

// A ruling that names the youngest age of all would be the same as one for any age.
fn choices() -> List<Walkers> {
  var found: List<Walkers> = [:any_age]
  for age in youngest_age + 1..=oldest_age { found.push(:from_age(age)) }
  found + [:nobody]
}

fn short_label(walkers: Walkers) -> Text {
  match walkers {
    :any_age => "Any"
    :from_age(age) => "{age}"
    :nobody => "None"
  }
}

pub view AgeLadder(
  dependents: List<Dependent>,
  today: Walkers,
  chosen: Walkers,
  on.choose: Walkers,
) {
  live rungs =
    choices().map(walkers => (walkers, impact.net_rides(impact.changes(dependents, walkers))))
  live tallest = max(@rungs.map(rung => rung.1.abs()).max() else 0, 1)

  <div class="ladder" role="radiogroup" aria-label="Youngest age that may walk it">
    for i, (walkers, rides) in @rungs key i {
      <label class="rung" class.loses={rides < 0}>
        <input
          class="sr-only"
          type="radio"
          name="youngest"
          aria-label={wording.walkers(walkers)}
          checked={walkers == chosen}
          on.change={on.choose(walkers)}
        />
        <span class="column">
          <span class="rides">
            if rides != 0 { {wording.signed(rides)} }
          </span>
          <span class="bar" style.height="{rides.abs() * 56 / @tallest}px"></span>
        </span>
        <strong>{short_label(walkers)}</strong>
        <span class="today">
          if walkers == today { "today" }
        </span>
      </label>
    }
  </div>
}
