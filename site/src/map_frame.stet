// Which part of the map is in view.
import ../../share/measures { map_height, map_width }
import ../../src/road_map { MapCorner }

pub data Point { x: F64, y: F64 }

// `middle` is the place on the map that's drawn in the middle of the picture.
pub data Frame { middle: Point, scale: F64 }

pub const whole = Frame {
  middle: Point { x: F64(map_width) / 2.0, y: F64(map_height) / 2.0 },
  scale: 1.0,
}

// Room for the names of the corners that are at the picture's edges.
const margin = 90.0
const largest_scale = 1.8

pub fn around(corners: [MapCorner]) -> Frame {
  (xs, ys) = (corners.map(it => it.x), corners.map(it => it.y))
  (some(left), some(right), some(top), some(bottom)) =
    (xs.min(), xs.max(), ys.min(), ys.max()) else return whole

  across = (F64(map_width) - 2.0 * margin) / F64(max(right - left, 1))
  down = (F64(map_height) - 2.0 * margin) / F64(max(bottom - top, 1))
  Frame {
    middle: Point { x: F64(left + right) / 2.0, y: F64(top + bottom) / 2.0 },
    scale: min(min(across, down), largest_scale),
  }
}

pub fn Frame.place(self, corner: MapCorner) -> Point {
  Point {
    x: whole.middle.x + (F64(corner.x) - @middle.x) * @scale,
    y: whole.middle.y + (F64(corner.y) - @middle.y) * @scale,
  }
}

pub fn Frame.between(self, from: MapCorner, to: MapCorner) -> Point {
  (a, b) = (@place(from), @place(to))
  Point { x: (a.x + b.x) / 2.0, y: (a.y + b.y) / 2.0 }
}

test "every corner that a frame is put around is in the picture" (
  spots: List<(measures.Across, measures.Down)>,
) {
  corners = spots.map(((x, y)) => MapCorner { id: 0, name: "", x, y })
  for corner in corners {
    point = around(corners).place(corner)
    expect 89.0 < point.x < 911.0 and 89.0 < point.y < 611.0
  }
}
