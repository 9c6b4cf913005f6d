// The bobbing, gliding and twirling. It trails after the bottle's true state, and never affects it.
must not panic

import math { tau }
import ../rules/avenue { Building, Ornament }
import ../rules/bottle { Bottle }
import ../rules/diver { Name }
import ../rules/team { Team, ornament_height, ring_depth }
import ../rules/water { Step }
import ./layout { depth_y, lane_width, lane_x }

const stiffness = 70.0
const damping = 5.5
const glide_rate = 9.0
const ripple_height = 2.0
const units_a_turn = 150.0

pub data Pose { x: F64, y: F64, speed: F64 = 0.0, spin: F64 = 0.0 }

// Where something really is, and how far down the street would let it go.
data Target { x: F64, y: F64, lowest_y: F64, is_under_way: Bool = false }

pub type Motion { divers: List<Pose>, ornaments: List<Pose>, seconds: F64 = 0.0 }
  claim @divers.size == Name.all.size and @ornaments.size == Ornament.all.size

pub fn Motion.new(bottle: Bottle) -> Motion {
  Motion {
    divers: Name.all.map(name => diver_target(bottle, name, 0.0).pose()),
    ornaments: Ornament.all.map(ornament => ornament_target(bottle, ornament, 0.0).pose()),
  }
}

pub fn Motion.of_diver(self, name: Name) -> Pose { @divers[Int(name)] }
pub fn Motion.of_ornament(self, ornament: Ornament) -> Pose { @ornaments[Int(ornament)] }

pub fn Motion.follow(edit self, bottle: Bottle, step: Step) {
  elapsed = F64(step) / 1000.0
  @seconds += elapsed
  for i, name in Name.all {
    @divers[i].chase(diver_target(bottle, name, @seconds), elapsed)
  }

  for i, ornament in Ornament.all {
    @ornaments[i].chase(ornament_target(bottle, ornament, @seconds), elapsed)
  }
}

fn diver_target(bottle: Bottle, name: Name, seconds: F64) -> Target {
  team = bottle.team_of(name)
  target_in(bottle, team, team.position_of(name), seconds)
}

fn ornament_target(bottle: Bottle, ornament: Ornament, seconds: F64) -> Target {
  place = bottle.place_of(ornament)
  if place.hold is :on_hook(name) {
    team = bottle.team_of(name)
    return target_in(bottle, team, team.divers.size, seconds)
  }

  x = lane_x(place.building) + elbow_room(bottle, place.building)
  Target { x, y: depth_y(place.depth), lowest_y: depth_y(ring_depth) }
}

// A team that comes down on an ornament without catching it is drawn beside it.
fn elbow_room(bottle: Bottle, building: Building) -> F64 {
  team = bottle.team_over(building) else return 0.0
  is_low = team.floor() - team.depth < ornament_height
  if is_low and bottle.has_ornament_outside(building) { lane_width / 4.0 } else { 0.0 }
}

fn target_in(bottle: Bottle, team: Team, position: Int, seconds: F64) -> Target {
  require 0 <= position <= team.divers.size

  building = bottle.lane_of(team.leader())
  depth = team.depth_of(position)
  ripple = if team.is_at_top() { (seconds * 2.2 + F64(Int(building))).sin() } else { 0.0 }
  Target {
    x: lane_x(building) - elbow_room(bottle, building),
    y: depth_y(depth) + ripple * ripple_height,
    lowest_y: depth_y(depth + team.floor() - team.depth),
    is_under_way: team.is_adrift(),
  }
}

fn Target.pose(self) -> Pose { Pose { x: @x, y: @y } }

// The height follows on a loose spring, so a diver that reaches the top overshoots and bobs.
fn Pose.chase(edit self, target: Target, elapsed: F64) {
  @x += (target.x - @x) * glide_rate * elapsed
  @speed += ((target.y - @y) * stiffness - @speed * damping) * elapsed
  @y += @speed * elapsed
  if @y > target.lowest_y { (@y, @speed) = (target.lowest_y, 0.0) }

  // It twirls as it travels, and turns to face us when it stops.
  if target.is_under_way {
    @spin += @speed * elapsed * tau / units_a_turn
  } else {
    @spin += ((@spin / tau).round() * tau - @spin) * damping * elapsed
  }
}
