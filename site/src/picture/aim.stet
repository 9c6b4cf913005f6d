// What a point in the picture means, when it's pressed or when a team is dropped on it.
import ../rules/avenue { Building, Ornament }
import ../rules/bottle { Bottle }
import ../rules/diver { Name }
import ../rules/team { diver_height, ornament_height }
import ../rules/water { street_depth }
import ./layout { Point, depth_y, lane_at, lane_width, lane_x, length, surface_y }
import ./motion { Motion, Pose }
import ./trinket { sides_of }

// An ornament on a hook is a handle for its diver. `cargo` is that ornament, if it's what was
// pressed.
pub data Handle { diver: Name, cargo: Ornament? = none }

// A press is for the nearest diver or ornament. That may be a loose one, which is no handle.
pub fn handle_at(bottle: Bottle, motion: Motion, point: Point) -> Handle? {
  var near = List<(Distance, Handle?)>()
  for name in Name.all {
    distance = distance_to(motion.of_diver(name), diver_sides, diver_height, point) else continue
    near.push((distance, Handle { diver: name }))
  }

  for ornament in Ornament.all {
    pose = motion.of_ornament(ornament)
    distance = distance_to(pose, sides_of(ornament), ornament_height, point) else continue
    match bottle.place_of(ornament).hold {
      :on_hook(diver) => near.push((distance, Handle { diver, cargo: ornament }))
      :on_the_bottom | :falling => near.push((distance, none))
    }
  }

  (try near.min_by(((distance, _)) => distance)).1
}

// Divers differ a little in width, and twirl, so this does for them all.
const diver_sides = (-20.0, 20.0)

// This is from a thing's nearer side, and then from its middle, which decides where two overlap.
type Distance = (F64, F64)

// Everything can be pressed across a whole lane's width, for the sake of small fingers.
fn distance_to(pose: Pose, sides: (F64, F64), height: Int, point: Point) -> Distance? {
  (x, y) = (point.x - pose.x, point.y - pose.y - length(height) / 2.0)
  if x.abs() > lane_width / 2.0 or y.abs() > length(height) / 2.0 { return none }
  ((x - x.clamp(sides.0, sides.1)).abs(), Point { x, y }.length())
}

// The names stand between the bottle's label and the water.
const name_height = 34.0

pub fn name_at(bottle: Bottle, point: Point) -> Name? {
  building = try lane_at(point.x)
  is_over_lane = (point.x - lane_x(building)).abs() <= lane_width / 2.0
  if not (is_over_lane and surface_y - name_height <= point.y < surface_y) { return none }
  bottle.team_over(building)?.leader()
}

pub data Drop { building: Building, is_hooking: Bool }

// What would happen if a diver's team were dropped with its top ring at this point.
pub fn drop_at(bottle: Bottle, name: Name, ring: Point) -> Drop? {
  if not (depth_y(-diver_height) < ring.y < depth_y(street_depth)) { return none }
  from = bottle.lane_of(name)
  building = try lane_at(ring.x)
  is_below = bottle.team_over(building) is some(team)
    and ring.y > depth_y(team.hook_depth() - diver_height / 2)
  is_hooking = is_below and bottle.can_hook(from, building)
  if is_hooking or bottle.can_move(from, building) { Drop { building, is_hooking } } else { none }
}
