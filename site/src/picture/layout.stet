// Where things are in the picture, in the units of its viewBox.
import ../rules/avenue { Building }
import ../rules/water { centimeter }

pub const width = 620.0
pub const height = 900.0
pub const surface_y = 190.0
pub const left_wall = 112.0
pub const right_wall = 508.0
pub const lane_width = 60.0

const first_lane_x = 160.0
const units_a_centimeter = 6.0

pub data Point { x: F64, y: F64 }
pub Point is vector

pub fn Point.length(self) -> F64 { (@x * @x + @y * @y).sqrt() }

pub fn lane_x(building: Building) -> F64 { first_lane_x + lane_width * F64(Int(building)) }

pub fn lane_at(x: F64) -> Building? {
  if x < left_wall or x > right_wall { return none }
  Building.all.min_by(building => (lane_x(building) - x).abs())
}

pub fn length(micrometers: Int) -> F64 { F64(micrometers) / F64(centimeter) * units_a_centimeter }
pub fn depth_y(depth: Int) -> F64 { surface_y + length(depth) }

pub fn translate(x: F64, y: F64) -> Text { "translate({x.to_fixed(1)} {y.to_fixed(1)})" }
