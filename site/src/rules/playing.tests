// Helpers for the tests that play with a bottle.
import ./bottle { Bottle }
import ./team { Team }
import ./timeline { Timeline }
import ./water { Step, Water, hardest_squeeze, longest_step }

pub const left_alone = Water {}
pub const squeezed = Water { squeeze: hardest_squeeze }

pub fn hold(edit bottle: Bottle, wanted: Water, time: Duration) {
  for _ in 0..time.ms() / longest_step { bottle.advance(wanted, longest_step) }
}

pub fn run(edit timeline: Timeline, wanted: Water, time: Duration, step: Step = longest_step) {
  for _ in 0..time.ms() / step { timeline.advance(wanted, step) }
}

// The gentlest squeeze at which a team displaces exactly its load.
pub fn balanced(team: Team) -> Water {
  for squeeze in 0..=60_000 {
    if team.lift(Water { squeeze }) == 0 { return Water { squeeze } }
  }

  panic("no squeeze balances this team")
}

// Mabel has the cat, Otto the lantern and Juno the postbox. Bruno is stuck below with the bell.
pub fn after_first_dive() -> Bottle {
  var bottle = Bottle()
  hold(edit bottle, squeezed, 15s)
  hold(edit bottle, left_alone, 15s)
  bottle
}
