// Small views that several screens use.
import icons { Icon }
import ../../src/results { PupilResult }
import ../../src/road_map { MapStretch }
import ./wording

// An input and its label. If what's typed is refused, Stet puts the reason after the label, inside
// the div.
pub view Field(label: Str, ...input) {<div><label>{label} <input .../></label></div>}

pub view WalkersBadge(stretch: MapStretch) {
  <span
    class="badge"
    class.warning={stretch.walkers is :from_age(_) and not stretch.is_closed}
    class.danger={stretch.walkers is :nobody and not stretch.is_closed}
  >
    {wording.standing(stretch)}
  </span>
}

pub fn gets_bus(pupil: PupilResult) -> Bool {
  pupil.outcome.qualifies() or pupil.notice is not none
}

pub view ResultBadge(pupil: PupilResult) {
  <span class="badge" class.rides={gets_bus(pupil)}>
    <ResultIcon pupil={pupil}/>
    {wording.result(pupil)}
  </span>
}

pub view ResultIcon(pupil: PupilResult) {
  if gets_bus(pupil) { <Icon name={icons.bus}/> } else { <Icon name={icons.footprints}/> }
}

// For a list that goes by who qualifies, where a child on notice would seem to be walking already.
pub view OutcomeCell(outcome: Str, is_on_notice: Bool) {
  <span>{outcome}</span>
  if is_on_notice { " " <span class="badge rides">"On notice"</span> }
}
