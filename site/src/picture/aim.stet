// What a point in the picture means, when it's pressed or when a team is dropped on it.
import ../rules/avenue { Building, Ornament }
import ../rules/bottle { Bottle }
import ../rules/diver { Name }
import ../rules/team { diver_height, ornament_height }
import ../rules/water { street_depth }
import ./layout { Point, depth_y, lane_at, lane_width, lane_x, length, surface_y }
import ./motion { Motion, Pose }

// An ornament on a hook is a handle for its diver.
pub data Handle { diver: Name, is_cargo: Bool = false }

pub fn handle_at(bottle: Bottle, motion: Motion, point: Point) -> Handle? {
  for name in Name.all {
    if covers(motion.of_diver(name), diver_height, point) { return Handle { diver: name } }
  }

  for ornament in Ornament.all {
    :on_hook(name) = bottle.place_of(ornament).hold else continue
    if covers(motion.of_ornament(ornament), ornament_height, point) {
      return Handle { diver: name, is_cargo: true }
    }
  }

  none
}

// Everything counts as a whole lane wide, for the sake of small fingers.
fn covers(pose: Pose, height: Int, point: Point) -> Bool {
  (point.x - pose.x).abs() <= lane_width / 2.0 and pose.y <= point.y <= pose.y + length(height)
}

// The names stand between the bottle's label and the water.
const name_height = 34.0

pub fn name_at(bottle: Bottle, point: Point) -> Name? {
  building = try lane_at(point.x)
  is_over_lane = (point.x - lane_x(building)).abs() <= lane_width / 2.0
  if not (is_over_lane and surface_y - name_height <= point.y < surface_y) { return none }
  bottle.team_over(building)?.leader()
}

pub data Drop { building: Building, is_hooking: Bool }

// What would happen if a diver's team were dropped with its top ring at this point.
pub fn drop_at(bottle: Bottle, name: Name, ring: Point) -> Drop? {
  if not (depth_y(-diver_height) < ring.y < depth_y(street_depth)) { return none }
  from = bottle.lane_of(name)
  building = try lane_at(ring.x)
  is_below = bottle.team_over(building) is some(team)
    and ring.y > depth_y(team.hook_depth() - diver_height / 2)
  is_hooking = is_below and bottle.can_hook(from, building)
  if is_hooking or bottle.can_move(from, building) { Drop { building, is_hooking } } else { none }
}
