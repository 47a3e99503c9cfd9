// Small views that several screens use.
import ../../src/road_map { MapStretch }
import ./wording

// An input and its label. If what's typed is refused, Stet puts the reason after the label, inside
// the div.
pub view Field(label: Str, ...input) {<div><label>{label} <input .../></label></div>}

pub view WalkersBadge(stretch: MapStretch) {
  <span
    class="badge"
    class.warning={stretch.walkers is :from_age(_) and not stretch.is_closed}
    class.danger={stretch.walkers is :nobody and not stretch.is_closed}
  >
    {wording.standing(stretch)}
  </span>
}
