// A diver is a piece of glass around a bubble.
import json { Json }
import ./water { Air, Depth, Water, hardest_squeeze, warm_water }

// Glass is two and a half times as dense as water.
pub table Name | label: Str | weight: Int | glass_volume: Int {
  pip          | "Pip"      | 1500        | 600
  mabel        | "Mabel"    | 2000        | 800
  otto         | "Otto"     | 2500        | 1000
  juno         | "Juno"     | 3000        | 1200
  bruno        | "Bruno"    | 3500        | 1400
}

pub Name is Json

// How much air a diver has, as a percentage of what would only just hold it up at the top.
pub const least_trim = 102
pub const most_trim = 155
pub type Trim = Int where least_trim <= it <= most_trim

pub data Diver { key name: Name, trim: Trim }
pub Diver is Json

pub fn Diver.air(self) -> Air { (@name.weight - @name.glass_volume) * @trim / 100 }

// The water that its glass and its bubble push aside.
pub fn Diver.displaced(self, water: Water, depth: Depth) -> Int {
  @name.glass_volume + water.bubble(@air(), depth)
}

pub proof fn warmth_lifts_any_diver(diver: Diver, depth: Depth) {
  claim diver.displaced(warm_water, depth) > diver.name.weight
}

pub proof fn a_full_squeeze_sinks_any_diver(diver: Diver, depth: Depth) {
  claim diver.displaced(Water { squeeze: hardest_squeeze }, depth) < diver.name.weight
}
