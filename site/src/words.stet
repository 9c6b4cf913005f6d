// The sentences that say what a team is doing, and why.
import ./rules/bottle { Bottle }
import ./rules/forecast { plight, sinking_squeeze }
import ./rules/team { Team }
import ./rules/water { Water }

fn names(team: Team) -> Text {
  labels = team.divers.map(diver => diver.name.label)
  last = labels.size - 1
  if last == 0 { labels[0] } else { "{labels[..last].join(", ")} and {labels[last]}" }
}

pub fn headline(team: Team, water: Water) -> Text {
  verb = if team.divers.size == 1 { "is" } else { "are" }
  doing = match plight(team, water) {
    :floating => "floating"
    :rising => "rising"
    :hovering => "hovering"
    :sinking => "sinking"
    :held_down => "on the bottom"
    :needs_warmth => "stuck"
    :overloaded => "anchored"
  }

  "{names(team)} {verb} {doing}."
}

pub fn reason(team: Team, water: Water) -> Text {
  match plight(team, water) {
    :floating => "Fully under, the water pushed aside is enough to hold up the load."
    :rising => "The water pushed aside weighs more than the load."
    :hovering => "The water pushed aside weighs exactly as much as the load."
    :sinking => "The load weighs more than the water pushed aside."
    :held_down => "Stop squeezing, and the air will swell again."
    :needs_warmth => "Down here the air is too small, even with no squeeze. Warm the water."
    :overloaded => "Even warmth won’t lift this. Let it go, then add air or hook on a friend."
  }
}

// The squeeze is the one that would send a team down from the top. Lower down, less may do.
pub fn sinking_point(team: Team, water: Water) -> Text {
  match sinking_squeeze(team, water) {
    some(0) => "Sinks with no squeeze"
    some(squeeze) => "Sinks at {squeeze} kPa"
    none if team.is_at_top() => "Too warm to sink"
    none => "Would float at the top"
  }
}

// Something about the whole bottle that shouldn't be missed, whichever diver is being looked at.
pub fn news(bottle: Bottle) -> Text? {
  for team in bottle.teams() {
    name = team.lowest().name.label
    match plight(team, bottle.water) {
      :needs_warmth => return "{name} needs warmth"
      :overloaded => return "{name} has to let go"
      else => continue
    }
  }

  if bottle.is_restored() { "The avenue is alight!" } else { none }
}

pub fn when(milliseconds_back: Int?) -> Text {
  back = milliseconds_back else return "Now"
  "{(F64(back.ceil_div(100)) / 10.0).to_fixed(1)} seconds ago"
}

pub fn milligrams(weight: Int) -> Text { "{weight.with_commas()} mg" }
pub fn milliliters(volume: Int) -> Text { "{(F64(volume) / 1000.0).to_fixed(2)} ml" }
