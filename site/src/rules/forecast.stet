// What a team is doing, and what it would take to change that. The page's advice comes from here.
must not panic

import ./team { Team, moved_by_buoyancy, depth_never_adds_lift, warm_water_lifts_most }
import ./water { Depth, Water, centimeter, hardest_squeeze, kilopascal, warm_water }

// The last three are the reasons for being on the bottom.
pub type Plight = floating | rising | hovering | sinking | held_down | needs_warmth | overloaded

pub fn plight(team: Team, water: Water) -> Plight {
  // Advice to stop squeezing or to warm the water works, and there's cargo to drop when neither
  // does. Warmth is only asked for when it's needed, and letting go when nothing else would do.
  claim if result == :held_down { team.lift(water.unsqueezed()) > 0 }
  claim if result == :needs_warmth { team.lift(water.unsqueezed()) <= 0 < team.lift(warm_water) }
  claim if result == :overloaded { team.lift(warm_water) <= 0 and team.cargo is not none }

  lift = team.lift(water)
  if lift >= 0 and team.is_at_top() { return :floating }
  if lift > 0 { return :rising }
  if not team.is_on_bottom() {
    return if lift == 0 { :hovering } else { :sinking }
  }

  if team.lift(water.unsqueezed()) > 0 { return :held_down }
  if team.lift(warm_water) > 0 { :needs_warmth } else { :overloaded }
}

// `after` is the same team one step later.
pub proof fn a_team_does_what_its_plight_says(team: Team, after: Team, water: Water) {
  require moved_by_buoyancy(team, after, water)

  spec said = plight(team, water)
  spec stays = after.depth == team.depth
  claim (said == :rising) == (after.depth < team.depth)
  claim (said == :sinking) == (after.depth > team.depth)
  claim (said == :floating) == (stays and team.depth == 0)
  claim (said == :hovering) == (stays and 0 < team.depth < team.floor())
  claim (said is :held_down | :needs_warmth | :overloaded) == (stays and team.depth == team.floor())
}

// A team that takes the advice doesn't stall on its way up.
pub proof fn advice_works_all_the_way_up(team: Team, water: Water, depth: Depth) {
  require depth <= team.depth
  claim if plight(team, water) == :held_down { team.lift_at(water.unsqueezed(), depth) > 0 }
  claim if plight(team, water) == :needs_warmth { team.lift_at(warm_water, depth) > 0 }

  depth_never_adds_lift(team, water.unsqueezed(), depth, team.depth)
  depth_never_adds_lift(team, warm_water, depth, team.depth)
}

pub proof fn no_water_lifts_an_overloaded_team(team: Team, water: Water, other: Water) {
  require plight(team, water) == :overloaded
  claim team.lift(other) <= 0

  warm_water_lifts_most(team, other)
}

pub const most_kilopascals = hardest_squeeze / kilopascal
pub type Kilopascals = Int where 0 <= it <= most_kilopascals

fn leaves_the_top(team: Team, water: Water, squeeze: Kilopascals) -> Bool {
  team.lift_at(Water { ..water, squeeze: squeeze * kilopascal }, 0) < 0
}

// The least squeeze that would send a team down from the top, in water of this temperature.
pub fn sinking_squeeze(team: Team, water: Water) -> Kilopascals? {
  claim if result is some(squeeze) { leaves_the_top(team, water, squeeze) }
  claim every less in 0..(result else most_kilopascals + 1) {
    not leaves_the_top(team, water, less)
  }

  for squeeze in 0..=most_kilopascals {
    if leaves_the_top(team, water, squeeze) { return squeeze }
  }

  none
}

// The least depth, in whole centimeters, from which a team wouldn't rise when the squeeze ended.
pub fn point_of_no_return(team: Team, water: Water) -> Int? {
  claim if result is some(line) {
    0 <= line * centimeter <= team.floor()
      and team.lift_at(water.unsqueezed(), line * centimeter) <= 0
  }

  claim every above in 0..(result else team.floor() / centimeter + 1) {
    team.lift_at(water.unsqueezed(), above * centimeter) > 0
  }

  for centimeters in 0..=team.floor() / centimeter {
    if team.lift_at(water.unsqueezed(), centimeters * centimeter) <= 0 { return centimeters }
  }

  none
}

// The line is drawn at a whole centimeter, so the last one above it may go either way.
pub proof fn the_line_marks_what_is_too_deep(team: Team, water: Water, depth: Depth) {
  require depth <= team.floor()

  spec rises = team.lift_at(water.unsqueezed(), depth) > 0
  claim match point_of_no_return(team, water) {
    some(line) => if rises { depth < line * centimeter } else { depth > (line - 1) * centimeter }
    none => rises
  }

  match point_of_no_return(team, water) {
    some(line) if depth >= line * centimeter =>
      depth_never_adds_lift(team, water.unsqueezed(), line * centimeter, depth)
    some(line) if depth <= (line - 1) * centimeter =>
      depth_never_adds_lift(team, water.unsqueezed(), depth, (line - 1) * centimeter)
    else => depth_never_adds_lift(team, water.unsqueezed(), depth, team.floor())
  }
}
