// What a team is doing, and what it would take to change that. The page's advice comes from here.
must not panic

import ./team { Team }
import ./water { Water, centimeter, hardest_squeeze, kilopascal, warm_water }

// The last three are the reasons for being on the bottom.
pub type Plight = floating | rising | hovering | sinking | held_down | needs_warmth | overloaded

pub fn plight(team: Team, water: Water) -> Plight {
  // Advice to stop squeezing or to warm the water works, and there's cargo to drop when neither
  // does.
  claim if result == :held_down { team.lift(water.unsqueezed()) > 0 }
  claim if result == :needs_warmth { team.lift(warm_water) > 0 }
  claim if result == :overloaded { team.cargo is not none }

  lift = team.lift(water)
  if lift >= 0 and team.is_at_top() { return :floating }
  if lift > 0 { return :rising }
  if not team.is_on_bottom() {
    return if lift == 0 { :hovering } else { :sinking }
  }

  if team.lift(water.unsqueezed()) > 0 { return :held_down }
  if team.lift(warm_water) > 0 { :needs_warmth } else { :overloaded }
}

pub const most_kilopascals = hardest_squeeze / kilopascal
pub type Kilopascals = Int where 0 <= it <= most_kilopascals

fn leaves_the_top(team: Team, water: Water, squeeze: Kilopascals) -> Bool {
  team.lift_at(Water { ..water, squeeze: squeeze * kilopascal }, 0) < 0
}

// The least squeeze that would send a team down from the top, in water of this temperature.
pub fn sinking_squeeze(team: Team, water: Water) -> Kilopascals? {
  claim if result is some(squeeze) { leaves_the_top(team, water, squeeze) }
  claim every less in 0..(result else most_kilopascals + 1) {
    not leaves_the_top(team, water, less)
  }

  for squeeze in 0..=most_kilopascals {
    if leaves_the_top(team, water, squeeze) { return squeeze }
  }

  none
}

// The least depth, in whole centimeters, from which a team wouldn't rise when the squeeze ended.
pub fn point_of_no_return(team: Team, water: Water) -> Int? {
  for centimeters in 0..=team.floor() / centimeter {
    if team.lift_at(water.unsqueezed(), centimeters * centimeter) <= 0 { return centimeters }
  }

  none
}
