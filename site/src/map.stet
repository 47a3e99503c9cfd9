// The drawing of the district's roads. It's a diagram, so its lines aren't to scale.
import extra/zoomable { Zoomable }
import ../../share/distances
import ../../share/measures { map_height, map_width }
import ../../src/road_map { MapCorner, MapStretch, RoadMap }
import ./map_frame { Frame }
import ./wording

// A map to zoom in on, where each stretch is a link.
pub view DistrictMap(
  map: RoadMap,
  frame: Frame,
  highlighted: List<Int> = [],
  highlight_label: Str = "This stretch",
  children: view(),
) {
  <figure class="map">
    <Zoomable label="Map of the district">
      <svg viewBox="0 0 {map_width} {map_height}" style.--marks={frame.marks}>
        for stretch in map.stretches {
          <a
            href="/roads/{stretch.id}"
            tabindex="-1"
            aria-label="{wording.stretch(stretch)} on the map"
          >
            <RoadLine stretch={stretch} frame={frame} is_highlighted={highlighted.has(stretch.id)}/>
          </a>
        }
        for stretch in map.stretches { <RoadSign stretch={stretch} frame={frame}/> }
        for corner in map.corners { <CornerDot corner={corner} frame={frame}/> }
        for school in map.schools {
          <Pin corner={school.corner} frame={frame} label={school.name} is_school={true}/>
        }
        children()
      </svg>
    </Zoomable>
    <figcaption>
      if not highlighted.is_empty() { <span><i class="key chosen"></i>{highlight_label}</span> }
      <span><i class="key"></i>"Any age"</span>
      <span><i class="key limited"></i>"From an age"</span>
      <span><i class="key barred"></i>"Unsafe at every age"</span>
      <span><i class="key closed"></i>"Closed"</span>
      <span class="end">"Not to scale"</span>
    </figcaption>
  </figure>
}

pub view RoadLine(stretch: MapStretch, frame: Frame, is_highlighted: Bool = false) {
  (from, to) = (frame.place(stretch.from), frame.place(stretch.to))

  <g class="road {kind(stretch)}" class.highlighted={is_highlighted} data-stretch={stretch.id}>
    <title>"{stretch.road}, {distances.meters(stretch.meters)}"</title>
    <line class="verge" x1={from.x} y1={from.y} x2={to.x} y2={to.y}/>
    <line class="surface" x1={from.x} y1={from.y} x2={to.x} y2={to.y}/>
  </g>
}

fn kind(stretch: MapStretch) -> Literal {
  if stretch.is_closed { return "closed" }
  match stretch.walkers {
    :any_age => "open"
    :from_age(_) => "limited"
    :nobody => "barred"
  }
}

// A ruling is drawn as a road sign, so that it doesn't depend on telling colors apart.
view RoadSign(stretch: MapStretch, frame: Frame) {
  at = frame.between(stretch.from, stretch.to)

  <g class="sign" style.translate="{at.x}px {at.y}px">
    match stretch.walkers {
      :any_age => {}
      :from_age(age) => {
        <circle class="age" r="19"/>
        <text>"{age}+"</text>
      }
      :nobody => {
        <circle class="no-entry" r="16"/>
        <rect x="-10" y="-3" width="20" height="6"/>
      }
    }
  </g>
}

pub view CornerDot(corner: MapCorner, frame: Frame) {
  at = frame.place(corner)

  <g class="corner" style.translate="{at.x}px {at.y}px">
    <circle r="7"/>
    <text y="34">{corner.name}</text>
  </g>
}

// A label that points down at a corner.
pub view Pin(corner: MapCorner, frame: Frame, label: Str, is_school: Bool = false) {
  at = frame.place(corner)
  width = 24.0 + 9.5 * F64(label.char_count())

  <g class="pin" class.school={is_school} style.translate="{at.x}px {at.y}px">
    <rect x={-width / 2.0} y="-48" width={width} height="30" rx="8"/>
    <path d="M -8 -19 L 0 -9 L 8 -19 Z"/>
    <text y="-33">{label}</text>
  </g>
}

// How many rides the pupils who live at a corner would gain or lose.
pub view HomeCount(corner: MapCorner, frame: Frame, rides: Int) {
  at = frame.place(corner)

  <g class="home-count" class.loses={rides < 0} style.translate="{at.x}px {at.y}px">
    <circle r="19"/>
    <text>{wording.signed(rides)}</text>
  </g>
}
