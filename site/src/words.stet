// The sentences that say what a team is doing, and why.
import ./rules/bottle { Bottle }
import ./rules/diver { Name }
import ./rules/forecast { plight, sinking_squeeze }
import ./rules/team { Team }
import ./rules/turning { Cause, Turn, Way }
import ./rules/water { Water, kilopascal }

fn names(team: Team) -> Text {
  labels = team.divers.map(diver => diver.name.label)
  last = labels.size - 1
  if last == 0 { labels[0] } else { "{labels[..last].join(", ")} and {labels[last]}" }
}

pub fn headline(team: Team, water: Water) -> Text {
  verb = if team.divers.size == 1 { "is" } else { "are" }
  doing = match plight(team, water) {
    :floating => "floating"
    :rising => "rising"
    :hovering => "hovering"
    :sinking => "sinking"
    :held_down => "on the bottom"
    :needs_warmth => "stuck"
    :overloaded => "anchored"
  }

  "{names(team)} {verb} {doing}."
}

pub fn reason(team: Team, water: Water) -> Text {
  match plight(team, water) {
    :floating => "Fully under, the water pushed aside is enough to hold up the load."
    :rising => "The water pushed aside weighs more than the load."
    :hovering => "The water pushed aside weighs exactly as much as the load."
    :sinking => "The load weighs more than the water pushed aside."
    :held_down => "Stop squeezing, and the air will swell again."
    :needs_warmth => "Down here the air is too small, even with no squeeze. Warm the water."
    :overloaded => "Even warmth won’t lift this. Let it go, then add air or hook on a friend."
  }
}

// The squeeze is the one that would send a team down from the top. Lower down, less may do.
pub fn sinking_point(team: Team, water: Water) -> Text {
  sinks = if team.is_at_top() { "Sinks" } else { "At the top, sinks" }
  match sinking_squeeze(team, water) {
    some(0) => "{sinks} with no squeeze"
    some(squeeze) => "{sinks} at {squeeze} kPa"
    none if team.is_at_top() => "Too warm to sink"
    none => "Would float at the top"
  }
}

// Something about the whole bottle that shouldn't be missed, whichever diver is being looked at.
pub fn news(bottle: Bottle) -> Text? {
  for team in bottle.teams() {
    name = team.lowest().name.label
    match plight(team, bottle.water) {
      :needs_warmth => return "{name} needs warmth"
      :overloaded => return "{name} has to let go"
      else => continue
    }
  }

  if bottle.is_restored() { "The avenue is alight!" } else { none }
}

// `s` ends a verb.
table Pronoun | their: Str | s: Str {
  he          | "his"      | "s"
  she         | "her"      | "s"
  they        | "their"    | ""
}

table pronoun_of(name: Name) -> Pronoun {
  :pip or :otto or :bruno => :he
  :mabel or :juno         => :she
}

fn pronoun_for(team: Team) -> Pronoun {
  if team.divers.size == 1 { pronoun_of(team.leader()) } else { :they }
}

// What happened at a turning point and why. `bottle` is as it was at that moment.
pub fn story(turn: Turn, bottle: Bottle) -> Text {
  match turn {
    :sets_off(name, way, causes) => {
      team = bottle.team_of(name)
      who = pronoun_for(team)
      why = causes.map(cause => because(cause, who)).join(" and ")
      "{names(team)} {going(way, who)}"
        + (if squeeze_in_story(turn, bottle.water) is some(squeeze) { " at {squeeze}" } else { "" })
        + (if why.is_empty() { ". " } else { ", because {why}. " })
        + weighing(team, bottle.water)
    }
    :catches(name, ornament) => "{name.label} catches the {ornament.label}, because {pronoun_of(name).their} empty hook came down to its ring. "
      + weighing(bottle.team_of(name), bottle.water)
    :lands(ornament) => "The {ornament.label} lands at home, and the {ornament.home.label} lights up. It was let go, and it has no bubble to hold it up."
  }
}

// A story only gives the squeeze if that was a cause, and there's some to speak of.
fn squeeze_in_story(turn: Turn, water: Water) -> Text? {
  :sets_off(_, _, causes) = turn else return none
  tenths = water.squeeze * 10 / kilopascal
  is_by_squeeze = causes.has(:squeezing) or causes.has(:easing)
  if is_by_squeeze and tenths > 0 { "{tenths / 10}.{tenths % 10} kPa" } else { none }
}

// The reading is in whole kilopascals, unless it has to agree with the story that's being told.
pub fn squeeze_reading(water: Water, visited_turn: Turn?) -> Text {
  if visited_turn is some(turn) and squeeze_in_story(turn, water) is some(squeeze) {
    return squeeze
  }

  "{water.squeeze / kilopascal} kPa"
}

fn going(way: Way, who: Pronoun) -> Text {
  match way {
    :from_top => "leave{who.s} the top"
    :from_bottom => "leave{who.s} the bottom"
    :round_down => "turn{who.s} round and sink{who.s}"
    :round_up => "turn{who.s} round and rise{who.s}"
  }
}

fn because(cause: Cause, who: Pronoun) -> Text {
  bubble = if who == :they { "their bubbles" } else { "{who.their} bubble" }
  match cause {
    :squeezing => "the squeeze shrank {bubble}"
    :easing => "less squeeze let {bubble} swell"
    :warming => "warmth swelled {bubble}"
    :cooling => "cooling shrank {bubble}"
    :trimming => "trimming took away some of {who.their} air"
    :letting_go => "letting go lightened {who.their} load"
    :hooking => "hooking took a bubble deeper, where it shrank"
    :unhooking => "unhooking took away a friend’s help"
    :passing => "a friend’s ornament was added to {who.their} load"
  }
}

fn weighing(team: Team, water: Water) -> Text {
  who = pronoun_for(team)
  (load, displaced) = (team.load(), team.displaced(water))
  compared = if displaced > load { "more than" } else { "less than" }
  subject = if who == :they { "Together they push" } else { "Now {who.name} pushes" }
  "{subject} aside {milligrams(displaced)} of water, {compared} {who.their} load of {milligrams(load)}."
}

pub fn when(milliseconds_back: Int?) -> Text {
  back = milliseconds_back else return "Now"
  "{(F64(back.ceil_div(100)) / 10.0).to_fixed(1)} seconds back"
}

pub fn milligrams(weight: Int) -> Text { "{weight.with_commas()} mg" }
pub fn milliliters(volume: Int) -> Text { "{(F64(volume) / 1000.0).to_fixed(2)} ml" }
