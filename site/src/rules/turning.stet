// The turning points of a dive, and what brought each one about.
must not panic

import ./avenue { Building, Ornament }
import ./bottle { Bottle }
import ./diver { Name }
import ./team { Team }
import ./water { Water }

pub table Way | is_up: Bool {
  from_top    | false
  from_bottom | true
  round_down  | false
  round_up    | true
}

pub type Cause =
  | squeezing
  | easing
  | warming
  | cooling
  | trimming
  | letting_go
  | hooking
  | unhooking
  | passing

// A team that sets off is named by its leader, and one that catches something by its lowest diver.
pub type Turn = sets_off(Name, Way, List<Cause>) | catches(Name, Ornament) | lands(Ornament)

pub fn Turn.diver(self) -> Name? {
  match self {
    :sets_off(name, _, _) | :catches(name, _) => name
    :lands(_) => none
  }
}

pub fn Turn.building(self, bottle: Bottle) -> Building {
  match self {
    :sets_off(name, _, _) | :catches(name, _) => bottle.lane_of(name)
    :lands(ornament) => ornament.home
  }
}

// These don't need a step of time, since an ornament can be set down on its own doorstep.
pub fn homecomings(before: Bottle, after: Bottle) -> List<Turn> {
  Ornament.all
    .filter(ornament => after.is_home(ornament) and not before.is_home(ornament))
    .map(ornament => Turn.lands(ornament))
}

type Heading = down | up

fn heading_of(downward: Int) -> Heading? {
  if downward == 0 { return none }
  if downward > 0 { :down } else { :up }
}

// `earlier` is the team a step ago, and `last` is the way that it last went. A team that lets go on
// the street may settle further, a diver that's unhooked may rise to the top, and either may hover
// before it goes anywhere. None of those is a turning point.
fn way_of(earlier: Team, last: Heading?, now: Heading) -> Way? {
  match now {
    :down if earlier.is_at_top() => :from_top
    :up if earlier.is_on_bottom() => :from_bottom
    :down if last == :up => :round_down
    :up if last == :down => :round_up
    else => none
  }
}

// `stepped` is the bottle as the last step left it, before any handling since. `headings` has the
// way that each diver last went, if it has moved since it was at the top or on the bottom. Hovering
// doesn't end that, since a team may hover as it turns.
pub type Spotter { stepped: Bottle, headings: List<Heading?> }
  claim @headings.size == Name.all.size

pub fn Spotter.new(bottle: Bottle) -> Spotter {
  headings = Name.all.map(name => {
    team = bottle.team_of(name)
    if team.is_adrift() { heading_of(-team.lift(bottle.water)) } else { none }
  })

  Spotter { stepped: bottle, headings }
}

// What the teams did in one step of time.
pub fn Spotter.watch(edit self, before: Bottle, after: Bottle) -> List<Turn> {
  // A team is only said to leave the top or the bottom if it was there a step ago, alone or in a
  // chain. One that was at the top and goes down is always said to leave it.
  claim every turn in result {
    if turn is :sets_off(name, way, _) {
      (way != :from_top or old @stepped.team_of(name).is_at_top())
        and (way != :from_bottom or old @stepped.team_of(name).is_on_bottom())
    }
  }

  claim every name in Name.all {
    if name == before.team_of(name).leader()
        and old @stepped.team_of(name).is_at_top()
        and after.team_of(name).depth > before.team_of(name).depth {
      any turn in result { turn is :sets_off(who, :from_top, _) and who == name }
    }
  }

  claim @stepped == after

  var turns = List<Turn>()
  for i, name in Name.all {
    (earlier, team, moved) = (@stepped.team_of(name), before.team_of(name), after.team_of(name))
    heading = heading_of(moved.depth - team.depth)
    if name == team.leader()
        and heading is some(now)
        and way_of(earlier, @headings[i], now) is some(way) {
      why = causes(way, earlier, team, before.water, after.water)
      turns.push(:sets_off(name, way, why))
    }

    if name == team.lowest().name and team.cargo is none and moved.cargo is some(ornament) {
      turns.push(:catches(name, ornament))
    }

    @headings[i] = if moved.is_adrift() { heading else @headings[i] } else { none }
  }

  @stepped = after
  turns
}

fn Way.is_favored_by(self, lift: Int) -> Bool {
  if @is_up { lift > 0 } else { lift < 0 }
}

// What tipped the scales in a step. Handling turned `earlier` into `team`, and then the water
// went from `earlier_water` to `water`.
fn causes(way: Way, earlier: Team, team: Team, earlier_water: Water, water: Water) -> List<Cause> {
  // The squeeze isn't blamed if it kept still or went the other way, or if the team would have gone
  // in the water as it was. It never gets all the credit for what it couldn't have done in cool
  // water.
  spec blames_squeeze = result.has(:squeezing) or result.has(:easing)
  claim if blames_squeeze {
    if way.is_up {
      water.squeeze < earlier_water.squeeze
        and team.lift(earlier_water) <= 0
        and (team.lift(Water {}) > 0 or result.has(:warming))
    } else {
      water.squeeze > earlier_water.squeeze and team.lift(earlier_water) >= 0
    }
  }

  claim if team == earlier {
    every cause in result { cause is :squeezing | :easing | :warming | :cooling }
  }

  // A diver that's sunk by what it was passed is told so, and only one that has taken something is.
  claim if not way.is_up and team.divers == earlier.divers and team.depth == earlier.depth {
    if earlier.cargo is none and team.cargo is not none {
      result.has(:passing) and not result.has(:trimming)
    }
  }

  claim if result.has(:passing) { team.cargo is not none and team.cargo != earlier.cargo }

  var found = List<Cause>()
  if way.is_favored_by(team.lift(earlier_water) - earlier.lift(earlier_water)) {
    found.push(handling_between(earlier, team, way))
  }

  // The water gets no share if the team would have gone without it.
  if way.is_favored_by(team.lift(earlier_water)) { return found }
  if way.is_up {
    // Warmth that came earlier counts too, if no easing could have done without it.
    if water.temperature > earlier_water.temperature or team.lift(Water {}) <= 0 {
      found.push(:warming)
    }

    if water.squeeze < earlier_water.squeeze { found.push(:easing) }
  } else {
    if water.temperature < earlier_water.temperature { found.push(:cooling) }
    if water.squeeze > earlier_water.squeeze { found.push(:squeezing) }
  }

  found
}

// A team that sets off upward was out of reach, so all that it can have done is let go.
fn handling_between(before: Team, after: Team, way: Way) -> Cause {
  if way.is_up { return :letting_go }
  if after.divers.size > before.divers.size { return :hooking }
  if after.divers.size < before.divers.size { return :unhooking }
  if (after.cargo?.load else 0) > (before.cargo?.load else 0) { :passing } else { :trimming }
}
