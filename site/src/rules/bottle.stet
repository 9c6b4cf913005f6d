// The whole bottle, and all that can be done to it.
must not panic

import json { Json }
import random
import ./avenue { Building, Ornament }
import ./diver { Diver, Name, Trim }
import ./lane {
  Lane, Loose, catches_what_it_reaches, falls_or_is_caught, follows_buoyancy, makes_headway,
}
import ./team { Team, is_trimmed, most_divers, ring_depth }
import ./water { Step, Water }

part counting

pub const lane_count = Building.all.size

pub type Bottle { pub readonly water: Water = Water {}, lanes: List<Lane> }
  claim @lanes.size == lane_count
  // Each ornament is in just one place, which is on a hook or else loose, falling or landed.
  claim every ornament in Ornament.all { @lanes.sum(lane => lane.copies_of(ornament)) == 1 }
  // No diver is ever lost or doubled.
  claim every name in Name.all { @lanes.sum(lane => lane.divers_named(name)) == 1 }
  // The claims on every method also bind any that's added later.
  // Only time changes the water, and it does so for all the divers at once.
  claim every method except [advance] { @water == old @water }
  claim every method except [advance, let_go] { leaves_sunken_teams_alone(old self, self) }
  // Only time moves a loose ornament, and only letting go adds one.
  claim every pub method except [advance] { leaves_loose_ornaments_alone(old self, self) }
  claim every pub method except [advance, let_go] {
    every i in 0..lane_count { @lanes[i].loose == old @lanes[i].loose }
  }
  // Nothing can undo a delivery.
  claim every pub method {
    every ornament: Ornament {
      if old @is_home(ornament) { @is_home(ornament) }
    }
  }

// A saved bottle is only read if it keeps the first three claims. A reader can't run an `every`
// over a whole type, so they go over lists.
pub Bottle is Json

// Fingers only reach the top of the bottle, so nothing but buoyancy can fetch a team that's down.
spec fn leaves_sunken_teams_alone(before: Bottle, after: Bottle) -> Bool {
  every i in 0..lane_count {
    if before.lanes[i].team is some(team) and team.depth > 0 { after.lanes[i].team == team }
  }
}

spec fn leaves_loose_ornaments_alone(before: Bottle, after: Bottle) -> Bool {
  every i in 0..lane_count {
    if before.lanes[i].loose is some(loose) { after.lanes[i].loose == loose }
  }
}

// The divers are trimmed to leave from left to right. A long first squeeze lets three of them lift
// something, and leaves Bruno with a bell that he needs warmth to raise.
pub fn Bottle.new() -> Bottle {
  Bottle {
    lanes: [
      Lane { team: Team(Diver { name: :pip, trim: 112 }) },
      Lane { team: Team(Diver { name: :mabel, trim: 122 }), loose: Loose { ornament: :cat } },
      Lane { team: Team(Diver { name: :otto, trim: 131 }), loose: Loose { ornament: :lantern } },
      Lane { team: Team(Diver { name: :juno, trim: 140 }), loose: Loose { ornament: :postbox } },
      Lane { team: Team(Diver { name: :bruno, trim: 150 }), loose: Loose { ornament: :bell } },
      Lane { loose: Loose { ornament: :horse } },
    ],
  }
}

// A fresh bottle, whose ornaments have been washed anywhere but home. The claims leave 309 ways
// for them to lie, and a test finishes the avenue from each.
pub fn Bottle.flooded(seed: Int) -> Bottle {
  claim result.water == Water {}
  claim every i in 0..lane_count { result.lanes[i].team == Bottle().lanes[i].team }
  claim all_lie_astray(result)

  var bottle = Bottle(), current = random.new(seed)
  for _ in 0..40 {
    invariant all_lie_astray(bottle)

    bottle.wash(Building.all[current.below(lane_count)], Building.all[current.below(lane_count)])
  }

  bottle
}

spec fn all_lie_astray(bottle: Bottle) -> Bool {
  every i in 0..lane_count {
    if bottle.lanes[i].loose is some(loose) {
      loose.depth == ring_depth and Int(loose.ornament.home) != i
    }
  }
}

fn Bottle.wash(edit self, here: Building, there: Building) {
  (going, coming) = (@lanes[Int(here)].loose, @lanes[Int(there)].loose)
  if going?.ornament.home == there or coming?.ornament.home == here { return }
  @lanes[Int(here)].loose = coming
  @lanes[Int(there)].loose = going
}

// Lets one step of time pass. Every team moves by the same water, and so by the same squeeze.
pub fn Bottle.advance(edit self, wanted: Water, step: Step) {
  claim never panics
  claim @water == old @water.toward(wanted, step)
  claim every i in 0..lane_count { follows_buoyancy(old @lanes[i], @lanes[i], @water) }
  claim every i in 0..lane_count { makes_headway(old @lanes[i], @lanes[i], @water, step) }
  claim every i in 0..lane_count { falls_or_is_caught(old @lanes[i], @lanes[i]) }
  claim every i in 0..lane_count {
    catches_what_it_reaches(old @lanes[i], @lanes[i], Building.all[i])
  }

  @water = @water.toward(wanted, step)
  for i in 0..lane_count { @lanes[i].advance(Building.all[i], @water, step) }
}

pub fn Bottle.teams(self) -> List<Team> { @lanes.filter_map(lane => lane.team) }
pub fn Bottle.team_over(self, building: Building) -> Team? { @lanes[Int(building)].team }

pub fn Bottle.has_ornament_outside(self, building: Building) -> Bool {
  @lanes[Int(building)].loose is some(loose) and loose.has_landed()
}

// The building that a diver is over.
pub fn Bottle.lane_of(self, name: Name) -> Building {
  claim never panics
  claim every building: Building {
    (building == result) == (@lanes[Int(building)].divers_named(name) > 0)
  }

  prove @lanes.sum(lane => lane.divers_named(name)) == 1
  spec at = @lanes.find_where(lane => lane.divers_named(name) > 0) else 0
  prove every i in 0..lane_count { i == at or @lanes[i].divers_named(name) == 0 }
  Building.all.first_where(building => @team_over(building) is some(team) and team.has(name))
    else panic("every diver is in a lane")
}

pub fn Bottle.team_of(self, name: Name) -> Team {
  claim never panics
  claim result.has(name) and result == @lanes[Int(@lane_of(name))].team

  @team_over(@lane_of(name)) else panic("a diver's lane has a team")
}

pub type Hold = on_the_bottom | falling | on_hook(Name)
pub data Place { hold: Hold, building: Building, depth: Int }

spec fn describes(place: Place, ornament: Ornament, lane: Lane) -> Bool {
  is_loose = lane.loose?.ornament == ornament and lane.loose?.depth == place.depth
  match place.hold {
    :on_the_bottom => is_loose and place.depth == ring_depth
    :falling => is_loose and place.depth < ring_depth
    :on_hook(name) => lane.team is some(team)
      and team.cargo == ornament
      and team.divers.last()?.name == name
      and team.hook_depth() == place.depth
  }
}

// This is how the page learns where an ornament is.
pub fn Bottle.place_of(self, ornament: Ornament) -> Place {
  claim never panics
  claim every building: Building {
    (building == result.building) == (@lanes[Int(building)].copies_of(ornament) > 0)
  }

  claim describes(result, ornament, @lanes[Int(result.building)])

  prove @lanes.sum(lane => lane.copies_of(ornament)) == 1
  for i, building in Building.all {
    lane = @lanes[i]
    if lane.team is some(team) and team.cargo == ornament {
      return Place { hold: :on_hook(team.lowest().name), building, depth: team.hook_depth() }
    }

    if lane.loose is some(loose) and loose.ornament == ornament {
      hold: Hold = if loose.has_landed() { :on_the_bottom } else { :falling }
      return Place { hold, building, depth: loose.depth }
    }
  }

  panic("every ornament is in a lane")
}

pub fn Bottle.is_home(self, ornament: Ornament) -> Bool {
  @lanes[Int(ornament.home)].loose == Loose { ornament }
}

pub proof fn home_is_the_bottom_by_its_own_building(bottle: Bottle, ornament: Ornament) {
  spec place = bottle.place_of(ornament)
  claim bottle.is_home(ornament)
    == (place.hold == :on_the_bottom and place.building == ornament.home)
}

pub fn Bottle.home_count(self) -> Size { Ornament.all.count(ornament => @is_home(ornament)) }
pub fn Bottle.is_restored(self) -> Bool { @home_count() == Ornament.all.size }

// A building lights up when its ornament is home. The park has none, and waits for all the rest.
pub fn Bottle.is_lit(self, building: Building) -> Bool {
  match building.ornament() {
    some(ornament) => @is_home(ornament)
    none => @is_restored()
  }
}

spec fn changes_only_teams_over(
  before: Bottle,
  after: Bottle,
  one: Building,
  two: Building,
) -> Bool {
  every i in 0..lane_count {
    i == Int(one) or i == Int(two) or after.lanes[i].team == before.lanes[i].team
  }
}

// Drops a team's cargo, if it has any. That falls to the nearest clear part of the street.
pub fn Bottle.let_go(edit self, building: Building) {
  claim never panics
  claim @team_over(building)?.cargo is none
  claim every other: Building { @team_over(other)?.depth == old @team_over(other)?.depth }
  claim @team_over(building)?.divers == old @team_over(building)?.divers
  claim changes_only_teams_over(old self, self, building, building)
  claim if old @team_over(building) is some(holder) and holder.cargo is some(dropped) {
    any lane in @lanes {
      lane.loose?.ornament == dropped and lane.loose?.depth == holder.hook_depth()
    }
  }

  claim if old @lanes[Int(building)].loose is none {
    @lanes[Int(building)].loose?.ornament == old @team_over(building)?.cargo
  }

  var team = @team_over(building) else return
  ornament = team.cargo else return
  proof a_lane_is_clear(self)
  clear = nearest(@lanes, building, lane => lane.loose is none)
  @lanes[clear].loose = Loose { ornament, depth: team.hook_depth() }
  team.let_go()
  @lanes[Int(building)].team = team
}

fn Bottle.team_in_reach(self, building: Building) -> Team? {
  team = try @team_over(building)
  if team.is_at_top() { team } else { none }
}

pub fn Bottle.trim(edit self, name: Name, trim: Trim) {
  spec over = old @lane_of(name)
  spec before = old @team_of(name)
  claim changes_only_teams_over(old self, self, over, over)
  claim if before.depth == 0 {
    @team_over(over) is some(after) and is_trimmed(before, after, name, trim)
  }

  building = @lane_of(name)
  var team = @team_in_reach(building) else return
  team.trim(name, trim)
  @lanes[Int(building)].team = team
}

pub fn Bottle.can_move(self, from: Building, to: Building) -> Bool {
  is_open = @team_over(to) is none or @team_in_reach(to) is not none
  from != to and @team_in_reach(from) is not none and is_open
}

// Moves a team along the surface. It changes places with any team that's floating there.
pub fn Bottle.move(edit self, from: Building, to: Building) {
  claim changes_only_teams_over(old self, self, from, to)
  claim if old @team_over(from)?.depth == 0 and (old @team_over(to)?.depth else 0) == 0 {
    @team_over(to) == old @team_over(from) and @team_over(from) == old @team_over(to)
  } else {
    identical(self, old self)
  }

  if not @can_move(from, to) { return }
  (moved, other) = (@team_over(from), @team_over(to))
  @lanes[Int(from)].team = other
  @lanes[Int(to)].team = moved
}

pub type Side = left | right

// The nearest lane on one side that a team can move to.
pub fn Bottle.next_lane(self, from: Building, side: Side) -> Building? {
  match side {
    :left => Building.all[..Int(from)].last_where(to => @can_move(from, to))
    :right => Building.all[Int(from)..].first_where(to => @can_move(from, to))
  }
}

fn Bottle.has_free_hook(self, building: Building) -> Bool {
  @team_in_reach(building) is some(team) and team.cargo is none
}

pub fn Bottle.can_hook(self, lower: Building, upper: Building) -> Bool {
  lower != upper and @team_in_reach(lower) is not none and @has_free_hook(upper)
}

pub fn Bottle.hook(edit self, lower: Building, upper: Building) {
  claim changes_only_teams_over(old self, self, lower, upper)
  claim if lower != upper
      and old @team_over(upper) is some(above)
      and above.depth == 0
      and above.cargo is none
      and old @team_over(lower) is some(below)
      and below.depth == 0 {
    @team_over(upper) is some(chain)
      and chain.divers == above.divers + below.divers
      and chain.cargo == below.cargo
      and chain.depth == 0
  } else {
    identical(self, old self)
  }

  if not @can_hook(lower, upper) { return }
  var team = @team_over(upper) else return
  proof two_teams_fit_in_one(self, lower, upper)
  team.hook_on(@team_over(lower) else return)
  @lanes[Int(lower)].team = none
  @lanes[Int(upper)].team = team
}

pub fn Bottle.can_unhook(self, building: Building) -> Bool {
  @team_in_reach(building) is some(team) and team.divers.size > 1
}

spec fn is_parted(chain: Team, upper: Team?, lower: Team?) -> Bool {
  rest = upper else return false
  freed = lower else return false
  freed.divers.size == 1
    and rest.divers + freed.divers == chain.divers
    and freed.cargo == chain.cargo
    and rest.depth == chain.depth
    and freed.hook_depth() == chain.hook_depth()
}

// Frees the lowest diver of a chain, into the nearest empty lane.
pub fn Bottle.unhook(edit self, building: Building) {
  claim never panics
  claim if old @team_over(building) is some(chain) and chain.depth == 0 and chain.divers.size > 1 {
    any other: Building {
      old @team_over(other) is none
        and changes_only_teams_over(old self, self, building, other)
        and is_parted(chain, @team_over(building), @team_over(other))
    }
  } else {
    identical(self, old self)
  }

  if not @can_unhook(building) { return }
  var team = @team_over(building) else return
  proof a_lane_is_empty(self)
  empty = nearest(@lanes, building, lane => lane.team is none)
  @lanes[empty].team = team.unhook()
  @lanes[Int(building)].team = team
  prove changes_only_teams_over(old self, self, building, Building.all[empty])
}

// It doesn't matter how far off the taker is, or whether it can bear the load.
pub fn Bottle.can_pass(self, from: Building, to: Building) -> Bool {
  claim result
    == (@team_over(from) is some(giver)
      and giver.depth == 0
      and giver.cargo is not none
      and @team_over(to) is some(taker)
      and taker.depth == 0
      and taker.cargo is none)

  @team_in_reach(from)?.cargo is not none and @has_free_hook(to)
}

// Moves an ornament from one team's hook to another's.
pub fn Bottle.pass(edit self, from: Building, to: Building) {
  claim changes_only_teams_over(old self, self, from, to)
  claim if old @can_pass(from, to) {
    @team_over(to)?.cargo == old @team_over(from)?.cargo and @team_over(from)?.cargo is none
  } else {
    identical(self, old self)
  }

  // Every diver keeps its trim, its lane, its place in a chain and its depth.
  claim every building: Building {
    @team_over(building)?.divers == old @team_over(building)?.divers
      and @team_over(building)?.depth == old @team_over(building)?.depth
  }

  if not @can_pass(from, to) { return }
  var giver = @team_over(from) else return
  var taker = @team_over(to) else return
  giver.pass_to(edit taker)
  @lanes[Int(from)].team = giver
  @lanes[Int(to)].team = taker
}

// There are more lanes than divers or ornaments, so one is always free.
fn nearest(lanes: [Lane], building: Building, is_free: fn(Lane) -> Bool) -> Int {
  for distance in 0..lanes.size {
    for i in [Int(building) - distance, Int(building) + distance] {
      if 0 <= i < lanes.size and is_free(lanes[i]) { return i }
    }
  }

  panic("a lane is always free")
}
