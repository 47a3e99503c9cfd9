// Which part of the map is in view.
import ../../share/measures { map_height, map_width }
import ../../src/road_map { MapCorner, RoadMap }

pub data Point { x: F64, y: F64 }

// `middle` is the place on the map that's drawn in the middle of the picture. `marks` shrinks the
// names, signs and lines of a crowded map, so that they don't overlap when someone zooms in.
pub data Frame { middle: Point, scale: F64, marks: F64 }

const center = Point { x: F64(map_width) / 2.0, y: F64(map_height) / 2.0 }

// Room for the names of the corners that are at the picture's edges.
const margin = 90.0

// How long a typical stretch has to be drawn to have room for full-size marks, and the longest that
// one is drawn, so that its neighbors stay in view.
const roomy_stretch = 160.0
const longest_stretch = 380.0

pub fn whole(map: RoadMap) -> Frame { frame_at(map, center, 1.0) }

pub fn around(map: RoadMap, corners: [MapCorner]) -> Frame {
  (xs, ys) = (corners.map(it => it.x), corners.map(it => it.y))
  (some(left), some(right), some(top), some(bottom)) =
    (xs.min(), xs.max(), ys.min(), ys.max()) else return whole(map)

  across = (F64(map_width) - 2.0 * margin) / F64(max(right - left, 1))
  down = (F64(map_height) - 2.0 * margin) / F64(max(bottom - top, 1))
  middle = Point { x: F64(left + right) / 2.0, y: F64(top + bottom) / 2.0 }

  // A district of a few long stretches should still fill the picture.
  largest = max(longest_stretch / typical_stretch(map), 1.8)
  frame_at(map, middle, min(min(across, down), largest))
}

fn frame_at(map: RoadMap, middle: Point, scale: F64) -> Frame {
  Frame { middle, scale, marks: (typical_stretch(map) * scale / roomy_stretch).clamp(0.1, 1.0) }
}

// The median of the stretches' lengths on the map.
fn typical_stretch(map: RoadMap) -> F64 {
  squares = map.stretches.map(it => (it.from.x - it.to.x).pow(2) + (it.from.y - it.to.y).pow(2))
  median = copy (squares.sorted().get(squares.size / 2) else return roomy_stretch)
  max(F64(median).sqrt(), 1.0)
}

pub fn Frame.place(self, corner: MapCorner) -> Point {
  Point {
    x: center.x + (F64(corner.x) - @middle.x) * @scale,
    y: center.y + (F64(corner.y) - @middle.y) * @scale,
  }
}

pub fn Frame.between(self, from: MapCorner, to: MapCorner) -> Point {
  (a, b) = (@place(from), @place(to))
  Point { x: (a.x + b.x) / 2.0, y: (a.y + b.y) / 2.0 }
}

test "every corner that a frame is put around is in the picture" (
  spots: List<(measures.Across, measures.Down)>,
) {
  corners = spots.map(((x, y)) => MapCorner { id: 0, name: "", x, y })
  frame = around(RoadMap { corners, stretches: [], schools: [] }, corners)
  for corner in corners {
    point = frame.place(corner)
    expect 89.0 < point.x < 911.0 and 89.0 < point.y < 611.0
  }
}
