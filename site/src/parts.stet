// Small views that several screens use.
import icons { Icon }
import ../../share/outcomes { Outcome }
import ../../src/road_map { MapStretch }
import ./wording

// An input and its label. If what's typed is refused, Stet puts the reason after the label, inside
// the div.
pub view Field(label: Str, ...input) {<div><label>{label} <input .../></label></div>}

pub view WalkersBadge(stretch: MapStretch) {
  <span
    class="badge"
    class.warning={stretch.walkers is :from_age(_) and not stretch.is_closed}
    class.danger={stretch.walkers is :nobody and not stretch.is_closed}
  >
    {wording.standing(stretch)}
  </span>
}

pub view OutcomeBadge(outcome: Outcome) {
  <span class="badge" class.rides={outcome.has_ride()}>
    <OutcomeIcon outcome={outcome}/>
    {wording.outcome(outcome)}
  </span>
}

pub view OutcomeIcon(outcome: Outcome) {
  if outcome.has_ride() { <Icon name={icons.bus}/> } else { <Icon name={icons.footprints}/> }
}
