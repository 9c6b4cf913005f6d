// A team is one diver, or several that are hooked one below another. It moves as one body.
import json { Json }
import ./avenue { Ornament }
import ./diver { Diver, Name, Trim, warmth_lifts_any_diver }
import ./water {
  Depth, Step, Water, centimeter, street_depth, warm_water, depth_never_swells_a_bubble,
  warm_water_swells_a_bubble_most,
}

// A diver is measured from the ring on its head to its hook.
pub const diver_height = 14 * centimeter
pub const ornament_height = 9 * centimeter

// The depth of an ornament's ring when it stands on the street.
pub const ring_depth = street_depth - ornament_height

// Speeds are in micrometers a millisecond.
pub const slowest = 10
const fastest = 290

// No team weighs or displaces nearly this much, so no sum here can overflow.
const kilogram = 1_000_000

pub const most_divers = Name.all.size

// The divers are listed from the top, and `depth` is the first one's. Every hook but the last holds
// the next diver, so there's only one that can take an ornament.
pub type Team {
  pub readonly divers: List<Diver>,
  pub readonly depth: Depth = 0,
  pub readonly cargo: Ornament? = none,
}
  claim 1 <= @divers.size <= most_divers
  claim @depth <= deepest(@divers.size, @cargo)

pub Team is Json

pub fn Team.new(diver: Diver) -> Team { Team { divers: [diver] } }

fn deepest(divers: Size, cargo: Ornament?) -> Int {
  require divers <= most_divers

  street_depth - divers * diver_height - (if cargo is none { 0 } else { ornament_height })
}

// The team's depth when it stands on the street.
pub fn Team.floor(self) -> Depth { deepest(@divers.size, @cargo) }

pub fn Team.is_at_top(self) -> Bool { @depth == 0 }
pub fn Team.is_on_bottom(self) -> Bool { @depth == @floor() }
pub fn Team.is_adrift(self) -> Bool { not @is_at_top() and not @is_on_bottom() }
pub fn Team.leader(self) -> Name { @divers[0].name }
pub fn Team.lowest(self) -> Diver { @divers[@divers.size - 1] }
pub fn Team.has(self, name: Name) -> Bool { @divers.any(diver => diver.name == name) }

pub fn Team.position_of(self, name: Name) -> Size {
  require @has(name)

  @divers.find_where(diver => diver.name == name) else panic("that diver is in another team")
}

pub fn Team.member(self, name: Name) -> Diver {
  require @has(name)

  @divers[@position_of(name)]
}

pub fn Team.bubble_of(self, name: Name, water: Water) -> Int {
  require @has(name)

  water.bubble(@member(name).air(), @depth_of(@position_of(name)))
}

pub fn Team.depth_of(self, position: Int) -> Depth {
  require 0 <= position <= @divers.size

  @depth + position * diver_height
}

pub fn Team.hook_depth(self) -> Depth { @depth_of(@divers.size) }

pub fn Team.load(self) -> Int {
  claim 0 < result <= kilogram

  @divers.sum(diver => diver.name.weight) + (@cargo?.load else 0)
}

// Each bubble is sized at its own depth.
pub fn Team.displaced(self, water: Water) -> Int {
  claim result == range_list(0, @divers.size).sum(i => @divers[i].displaced(water, @depth_of(i)))
  claim 0 <= result <= kilogram

  // Whatever a child has done to a team, dropping its cargo and warming the water will bring it up.
  claim if water == warm_water { result > @divers.sum(diver => diver.name.weight) }

  var total = 0
  for position, diver in @divers {
    invariant 0 <= total <= position * kilogram / most_divers
    invariant if water == warm_water {
      total >= @divers[..position].sum(above => above.name.weight) + position
    }

    // In warm water, each diver holds up at least its own glass.
    proof warmth_lifts_any_diver(diver, @depth_of(position))
    total += diver.displaced(water, @depth_of(position))
  }

  total
}

pub fn Team.lift(self, water: Water) -> Int { @displaced(water) - @load() }

// The lift that the team would have at another depth.
pub fn Team.lift_at(self, water: Water, depth: Depth) -> Int {
  require depth <= @floor()

  Team { ..self, depth }.lift(water)
}

// The first rule. A team rises just when it displaces more than its load, and sinks just when it
// displaces less, unless the surface or the street is in the way.
pub spec fn moved_by_buoyancy(before: Team, after: Team, water: Water) -> Bool {
  rises = before.displaced(water) > before.load() and not before.is_at_top()
  sinks = before.displaced(water) < before.load() and not before.is_on_bottom()
  after.divers == before.divers
    and (after.depth < before.depth) == rises
    and (after.depth > before.depth) == sinks
}

// Things this small are held back by the water far more than by their own momentum. So a team has
// no velocity to remember, and just goes the way that it's pushed.
pub fn Team.drift(edit self, water: Water, step: Step) {
  claim moved_by_buoyancy(old self, self, water) and @cargo == old @cargo
  claim if old @lift(water) > 0 { @depth <= max(old @depth - slowest * step, 0) }

  lift = @lift(water)
  distance = speed(lift.abs(), @load()) * step
  if lift > 0 { @depth = max(@depth - distance, 0) }
  if lift < 0 { @depth = min(@depth + distance, @floor()) }
}

// A push of a thirtieth of the load gives about half of the top speed.
fn speed(push: Int, load: Int) -> Int {
  require 0 <= push <= kilogram and 0 < load <= kilogram
  claim slowest <= result <= fastest

  slowest + (fastest - slowest) * 30 * push / (30 * push + load)
}

// Takes an ornament that's standing on the street, and so comes to rest on top of it.
pub fn Team.pick_up(edit self, ornament: Ornament) {
  @cargo = ornament
  @depth = deepest(@divers.size, @cargo)
}

pub fn Team.let_go(edit self) { @cargo = none }

// Gives the cargo to another team. At the top, even the longest chain has room below it.
pub fn Team.pass_to(edit self, edit taker: Team) {
  proved require taker.is_at_top() and taker.cargo is none

  taker.cargo = @cargo.take()
}

pub spec fn is_trimmed(before: Team, after: Team, name: Name, trim: Trim) -> Bool {
  after.depth == before.depth
    and after.cargo == before.cargo
    and after.divers
      == before.divers.map(diver => if diver.name == name { Diver { name, trim } } else { diver })
}

pub fn Team.trim(edit self, name: Name, trim: Trim) {
  claim is_trimmed(old self, self, name, trim)
  claim every other: Name {
    @divers.count(diver => diver.name == other) == (old @divers).count(diver => diver.name == other)
  }

  for edit diver in @divers {
    if diver.name == name { diver.trim = trim }
  }
}

// Hangs another team from this one's free hook, with whatever that team is carrying.
pub fn Team.hook_on(edit self, lower: Team) {
  proved require @is_at_top() and @cargo is none
  require @divers.size + lower.divers.size <= most_divers

  @divers += lower.divers
  @cargo = lower.cargo
}

// Takes off the lowest diver, who keeps the cargo and stays at the same depth.
pub fn Team.unhook(edit self) -> Team {
  proved require @divers.size > 1
  claim @depth == old @depth and result.hook_depth() == old @hook_depth()

  last = @divers.size - 1
  freed = Team { divers: [@lowest()], depth: @depth_of(last), cargo: @cargo }
  @divers.truncate(last)
  @cargo = none
  freed
}

pub proof fn depth_never_adds_lift(team: Team, water: Water, depth: Depth, deeper: Depth) {
  require depth <= deeper <= team.floor()
  claim team.lift_at(water, deeper) <= team.lift_at(water, depth)

  prove every i in 0..team.divers.size {
    team.divers[i].displaced(water, deeper + i * diver_height)
      <= team.divers[i].displaced(water, depth + i * diver_height)
  } by {
    depth_never_swells_a_bubble(
      water,
      team.divers[i].air(),
      depth + i * diver_height,
      deeper + i * diver_height,
    )
  }
}

pub proof fn warm_water_lifts_most(team: Team, water: Water) {
  claim team.lift(water) <= team.lift(warm_water)

  prove every i in 0..team.divers.size {
    team.divers[i].displaced(water, team.depth_of(i))
      <= team.divers[i].displaced(warm_water, team.depth_of(i))
  } by {
    // What's true of each bubble is true of their sum.
    warm_water_swells_a_bubble_most(water, team.divers[i].air(), team.depth_of(i))
  }
}
