// The things that there are to find out, and how to tell when each has been seen.
import json { Json }
import ./bottle { Bottle }
import ./diver { Name, Trim }
import ./team { Team }
import ./water { Step, Water }

pub type Discovery =
  | sinking
  | one_by_one
  | lifting
  | warming
  | delivering
  | trimming
  | teamwork
  | hovering
  | restoring

pub Discovery is Json

pub const hover_seconds = 15

// For each diver, the milliseconds since it last touched the top or the bottom.
pub type Lookout { adrift: List<Int> }
  claim @adrift.size == Name.all.size

pub fn Lookout.new() -> Lookout { Lookout { adrift: List.filled(Name.all.size, 0) } }

pub fn Lookout.watch(edit self, bottle: Bottle, step: Step) {
  for i, name in Name.all {
    @adrift[i] = if bottle.team_of(name).is_adrift() { @adrift[i] + step } else { 0 }
  }
}

pub fn Lookout.seconds_adrift(self) -> Int { (@adrift.max() else 0) / 1000 }

pub fn Lookout.sees(self, discovery: Discovery, bottle: Bottle) -> Bool {
  claim never panics

  teams = bottle.teams()
  match discovery {
    :sinking => teams.any(team => team.is_on_bottom())
    :one_by_one => teams.all(team => not team.is_at_top())
    :lifting => teams.any(team => team.is_at_top() and team.cargo is not none)
    :warming => teams.any(team => is_saved_by_warmth(team, bottle.water))
    :delivering => bottle.home_count() > 0
    :trimming => does_bruno_go_first(bottle)
    :teamwork => teams.any(team => team.is_at_top() and team.cargo == :horse)
    :hovering => @seconds_adrift() >= hover_seconds
    :restoring => bottle.is_restored()
  }
}

fn is_saved_by_warmth(team: Team, water: Water) -> Bool {
  team.is_adrift() and team.lift(water) > 0 and team.lift(Water {}) <= 0
}

fn trim_of(bottle: Bottle, name: Name) -> Trim { bottle.team_of(name).member(name).trim }

// It doesn't count if he's only down because of what he's carrying, or if anybody has less air to
// spare. The others needn't be at the top, since one may be stuck below with an ornament.
fn does_bruno_go_first(bottle: Bottle) -> Bool {
  (bruno, pip) = (bottle.team_of(:bruno), bottle.team_of(:pip))
  trim = trim_of(bottle, :bruno)
  is_leanest = trim < trim_of(bottle, :pip) and Name.all.all(name => trim <= trim_of(bottle, name))
  is_leanest and pip.is_at_top() and bruno.cargo is none and bruno.lift(bottle.water) < 0
}
