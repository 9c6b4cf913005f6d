// Nobody is lost for good. The page never calls this, which plays out a rescue for the prover.
must not panic

import ./avenue { Building }
import ./bottle { Bottle }
import ./water { Step, warm_water }

// From any bottle at all, stop squeezing and warm the water for five seconds, let go of everything,
// and wait for a minute and a half. The lists are the steps that the frames cut those times into.
pub fn rescue(edit bottle: Bottle, warming: [Step], waiting: [Step]) {
  require warming.sum() >= 5000 and waiting.sum() >= 90_000
  claim every building: Building { (bottle.team_over(building)?.depth else 0) == 0 }

  warm_up(edit bottle, warming)
  let_go_of_everything(edit bottle)
  for done, step in waiting {
    invariant bottle.water == warm_water
    invariant are_empty_and_above(bottle, max(900_000 - 10 * waiting[..done].sum(), 0))

    bottle.advance(warm_water, step)
  }
}

spec fn are_empty_and_above(bottle: Bottle, depth: Int) -> Bool {
  every building: Building {
    if bottle.team_over(building) is some(team) { team.cargo is none and team.depth <= depth }
  }
}

fn warm_up(edit bottle: Bottle, steps: [Step]) {
  claim if steps.sum() >= 5000 { bottle.water == warm_water }

  for done, step in steps {
    invariant bottle.water.squeeze <= max(60_000 - 12 * steps[..done].sum(), 0)
    invariant bottle.water.temperature >= min(20_000 + 8 * steps[..done].sum(), 60_000)

    bottle.advance(warm_water, step)
  }
}

fn let_go_of_everything(edit bottle: Bottle) {
  claim bottle.water == old bottle.water
  claim every building: Building { bottle.team_over(building)?.cargo is none }

  for building in Building.all { bottle.let_go(building) }
}
