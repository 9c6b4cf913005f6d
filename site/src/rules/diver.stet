// A diver is a piece of glass around a bubble.
import json { Json }
import ./water {
  Air, Depth, Water, hardest_squeeze, warm_water, bubbles_shrink_in_proportion,
  more_air_takes_more_room,
}

// Glass is two and a half times as dense as water.
pub table Name | label: Str | weight: Int | glass_volume: Int {
  pip          | "Pip"      | 1500        | 600
  mabel        | "Mabel"    | 2000        | 800
  otto         | "Otto"     | 2500        | 1000
  juno         | "Juno"     | 3000        | 1200
  bruno        | "Bruno"    | 3500        | 1400
}

pub Name is Json

// How much air a diver has, as a percentage of what would only just hold it up at the top.
pub const least_trim = 102
pub const most_trim = 155
pub type Trim = Int where least_trim <= it <= most_trim

pub data Diver { key name: Name, trim: Trim }
pub Diver is Json

pub fn Diver.air(self) -> Air { (@name.weight - @name.glass_volume) * @trim / 100 }

// The water that its glass and its bubble push aside.
pub fn Diver.displaced(self, water: Water, depth: Depth) -> Int {
  @name.glass_volume + water.bubble(@air(), depth)
}

// One squeeze reaches every diver equally, so in the same water and at the same depth, all that
// tells two divers apart is their trim. Neither a name nor a size makes one sink sooner.
pub proof fn the_leaner_diver_sinks_first(lean: Diver, other: Diver, water: Water, depth: Depth) {
  require lean.trim <= other.trim
  claim if other.displaced(water, depth) < other.name.weight {
    lean.displaced(water, depth) < lean.name.weight
  }

  // Each is as good as one of a standard size, and between those it's just a matter of air.
  only_the_trim_matters(lean, water, depth)
  only_the_trim_matters(other, water, depth)
  more_air_takes_more_room(water, lean.trim, other.trim, depth)
}

proof fn only_the_trim_matters(diver: Diver, water: Water, depth: Depth) {
  claim (diver.displaced(water, depth) < diver.name.weight)
    == (water.bubble(diver.trim, depth) < 100)

  spec size = (diver.name.weight - diver.name.glass_volume) / 100
  bubbles_shrink_in_proportion(water, diver.trim, size, depth)
}

pub proof fn warmth_lifts_any_diver(diver: Diver, depth: Depth) {
  claim diver.displaced(warm_water, depth) > diver.name.weight
}

pub proof fn a_full_squeeze_sinks_any_diver(diver: Diver, depth: Depth) {
  claim diver.displaced(Water { squeeze: hardest_squeeze }, depth) < diver.name.weight
}
