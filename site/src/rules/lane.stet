// A lane is the column of water over one building. It has room for one team and one loose ornament.
import json { Json }
import ./avenue { Building, Ornament }
import ./diver { Name }
import ./team { Team, moved_by_buoyancy, ring_depth, slowest }
import ./water { Depth, Step, Water, centimeter }

// This is faster than any diver, so that a hook never overtakes what it has dropped.
const falling_speed = 340

// An ornament that's on no hook.
pub data Loose { ornament: Ornament, depth: Depth = ring_depth } where depth <= ring_depth
pub Loose is Json

pub fn Loose.has_landed(self) -> Bool { @depth == ring_depth }

pub data Lane { team: Team? = none, loose: Loose? = none }
pub Lane is Json

pub spec fn Lane.copies_of(self, ornament: Ornament) -> Int {
  (if @team?.cargo == ornament { 1 } else { 0 })
    + (if @loose?.ornament == ornament { 1 } else { 0 })
}

pub spec fn Lane.divers_named(self, name: Name) -> Int {
  team = @team else return 0
  team.divers.count(diver => diver.name == name)
}

pub spec fn Lane.ornament_count(self) -> Int {
  (if @team?.cargo is none { 0 } else { 1 }) + (if @loose is none { 0 } else { 1 })
}

pub spec fn Lane.diver_count(self) -> Int { @team?.divers.size else 0 }

pub spec fn follows_buoyancy(before: Lane, after: Lane, water: Water) -> Bool {
  earlier = before.team else return after.team is none
  after.team is some(later) and moved_by_buoyancy(earlier, later, water)
}

// A team with lift to spare gets somewhere, and catches nothing on its way.
pub spec fn makes_headway(before: Lane, after: Lane, water: Water, step: Step) -> Bool {
  earlier = before.team else return true
  earlier.lift(water) <= 0
    or (after.team is some(later)
      and later.cargo == earlier.cargo
      and later.depth <= max(earlier.depth - slowest * step, 0))
}

// A loose ornament never rises. It falls until it lands, and only a hook that has come down to its
// ring can take it from there. Nothing slips off a hook by itself.
pub spec fn falls_or_is_caught(before: Lane, after: Lane) -> Bool {
  earlier = before.loose else return after.loose is none
  match after.loose {
    some(later) => later.ornament == earlier.ornament
      and (later.depth > earlier.depth or later.depth == ring_depth)
    none => after.team is some(team)
      and team.cargo == earlier.ornament
      and team.hook_depth() == ring_depth
      and ring_depth - earlier.depth < centimeter
      and before.team is some(catcher)
      and 0 < ring_depth - catcher.hook_depth() < centimeter
  }
}

// An empty hook that comes down to a stray ornament's ring doesn't miss it.
pub spec fn catches_what_it_reaches(before: Lane, after: Lane, building: Building) -> Bool {
  if before.team is some(earlier)
      and earlier.cargo is none
      and earlier.hook_depth() < ring_depth
      and before.loose is some(lying)
      and lying.depth == ring_depth
      and lying.ornament.home != building {
    after.team is some(later)
      and (later.cargo == lying.ornament) == (later.hook_depth() >= ring_depth)
  } else {
    true
  }
}

pub fn Lane.advance(edit self, building: Building, water: Water, step: Step) {
  claim follows_buoyancy(old self, self, water)
  claim makes_headway(old self, self, water, step)
  claim falls_or_is_caught(old self, self)
  claim catches_what_it_reaches(old self, self, building)
  claim every ornament: Ornament { @copies_of(ornament) == old @copies_of(ornament) }
  claim every name: Name { @divers_named(name) == old @divers_named(name) }

  if edit @loose is some(loose) {
    loose.depth = min(loose.depth + falling_speed * step, ring_depth)
  }

  stray = @stray(building)
  if edit @team is some(team) {
    was_above_ring = team.hook_depth() < ring_depth
    team.drift(water, step)

    // A hook only catches on its way down, or it would take back at once what it had let go.
    if stray is some(ornament)
        and team.cargo is none
        and was_above_ring
        and team.hook_depth() >= ring_depth {
      team.pick_up(ornament)
      @loose = none
    }
  }
}

// The ornament that a hook could catch here. One that's home is left in peace.
fn Lane.stray(self, building: Building) -> Ornament? {
  loose = try @loose
  if loose.has_landed() and loose.ornament.home != building { loose.ornament } else { none }
}
