// Where everything stands on the ground, in the drawing's units. Runners go from left to right.
import ./lane

pub const width = 1200.0
pub const height = 600.0
pub const middle = 316.0

pub const line_x = 230.0
pub const neck_x = 404.0
pub const mouth_x = 566.0
pub const lane_end_x = 984.0
pub const lane_half_width = 25.0

const lane_pitch = 116.0
const spot_length = 52.0

pub data Point { x: F64, y: F64 }

pub fn Point.toward(self, goal: Point, share: F64) -> Point {
  Point { x: @x + (goal.x - @x) * share, y: @y + (goal.y - @y) * share }
}

pub fn Point.distance_to(self, other: Point) -> F64 { (@x - other.x).hypot(@y - other.y) }

pub fn Point.translation(self) -> Text { "translate({@x.to_fixed(1)} {@y.to_fixed(1)})" }

pub fn lane_y(index: Int, lanes: Int) -> F64 {
  middle + (F64(index) - F64(lanes - 1) / 2.0) * lane_pitch
}

// The spots beyond the ropes lie on the way from the funnel's neck.
pub fn spot_at(spot: Int, y: F64) -> Point {
  if spot < lane.capacity {
    return Point { x: lane_end_x - 26.0 - F64(spot) * spot_length, y }
  }

  share = F64(lane.entrance - spot) / F64(lane.entrance - lane.capacity + 1)
  Point { x: neck_x + 14.0, y: middle }.toward(Point { x: mouth_x + 20.0, y }, share)
}

// People queue two abreast in the funnel, so the ninth is standing on the line.
pub fn funnel_spot(position: Int, is_on_left: Bool) -> Point {
  spread = 8.0 + 4.0 * F64(min(position, 8))
  Point {
    x: neck_x - 24.0 - 19.0 * F64(position),
    y: if is_on_left { middle - spread } else { middle + spread },
  }
}

pub fn desk_at(y: F64) -> Point { Point { x: lane_end_x + 34.0, y } }
