// The water in the bottle, and what it does to a bubble of air.
//
// The rules use whole numbers, so that their claims are exact. Depths are in micrometers, pressures
// in pascals, temperatures in thousandths of a degree, weights in milligrams and volumes in
// microliters. A microliter of water weighs a milligram, so the last two can be compared directly.
import json { Json }

pub const centimeter = 10_000
pub const kilopascal = 1000
pub const degree = 1000

pub const street_depth = 100 * centimeter
pub const hardest_squeeze = 60 * kilopascal
pub const coolest = 20 * degree
pub const warmest = 60 * degree

const atmosphere = 101_325
const pressure_of_a_meter = 9810
const freezing_point = 273_150

// These rates are for each millisecond. A squeeze builds slowly, so that divers leave one by one.
const squeezing_rate = 10
const easing_rate = 40
const warming_rate = 8
const cooling_rate = 5

pub type Depth = Int where 0 <= it <= street_depth
pub type Squeeze = Int where 0 <= it <= hardest_squeeze
pub type Temperature = Int where coolest <= it <= warmest

// An amount of air, given as the room that it takes at the top of a cool bottle, left alone.
pub type Air = Int where 0 <= it <= 10_000

// The milliseconds in one step of the simulation.
pub const longest_step = 20
pub type Step = Int where 1 <= it <= longest_step

pub data Water { squeeze: Squeeze = 0, temperature: Temperature = coolest }
pub Water is Json

// As warm as it gets, with nobody squeezing.
pub const warm_water = Water { temperature: warmest }

pub fn Water.pressure_at(self, depth: Depth) -> Int {
  claim result >= atmosphere

  atmosphere + @squeeze + depth * pressure_of_a_meter / (100 * centimeter)
}

// The room that some air takes at a depth, by the gas law.
pub fn Water.bubble(self, air: Air, depth: Depth) -> Int {
  claim result >= 0
  claim result * @pressure_at(depth) <= @warmed(air) < (result + 1) * @pressure_at(depth)

  @warmed(air) / @pressure_at(depth)
}

// The air's volume times its pressure, which only warmth can change.
fn Water.warmed(self, air: Air) -> Int {
  air * atmosphere * (freezing_point + @temperature) / (freezing_point + coolest)
}

pub fn Water.unsqueezed(self) -> Water { Water { ..self, squeeze: 0 } }

spec fn approaches(before: Int, after: Int, goal: Int) -> Bool {
  after == goal or before < after < goal or goal < after < before
}

// The water one step later, on its way to what the hands and the warmer ask for.
pub fn Water.toward(self, wanted: Water, step: Step) -> Water {
  claim approaches(@squeeze, result.squeeze, wanted.squeeze)
  claim approaches(@temperature, result.temperature, wanted.temperature)

  Water {
    squeeze: wanted.squeeze.clamp(@squeeze - easing_rate * step, @squeeze + squeezing_rate * step),
    temperature: wanted.temperature.clamp(
      @temperature - cooling_rate * step,
      @temperature + warming_rate * step,
    ),
  }
}

pub proof fn a_squeeze_reaches_every_depth_equally(water: Water, depth: Depth) {
  claim water.pressure_at(depth) - water.unsqueezed().pressure_at(depth) == water.squeeze
}

pub proof fn squeezing_never_swells_a_bubble(
  water: Water,
  harder: Squeeze,
  air: Air,
  depth: Depth,
) {
  require harder >= water.squeeze
  claim Water { ..water, squeeze: harder }.bubble(air, depth) <= water.bubble(air, depth)
}

pub proof fn depth_never_swells_a_bubble(water: Water, air: Air, depth: Depth, deeper: Depth) {
  require deeper >= depth
  claim water.bubble(air, deeper) <= water.bubble(air, depth)
}

pub proof fn warmth_never_shrinks_a_bubble(
  water: Water,
  warmer: Temperature,
  air: Air,
  depth: Depth,
) {
  require warmer >= water.temperature
  claim Water { ..water, temperature: warmer }.bubble(air, depth) >= water.bubble(air, depth)
}

pub proof fn more_air_takes_more_room(water: Water, air: Air, more: Air, depth: Depth) {
  require more >= air
  claim water.bubble(more, depth) >= water.bubble(air, depth)
}

pub proof fn bubbles_shrink_in_proportion(water: Water, air: Air, times: Int, depth: Depth) {
  require 1 <= times <= 100 and air * times <= 10_000
  claim (water.bubble(air * times, depth) < 100 * times) == (water.bubble(air, depth) < 100)

  spec pressure = water.pressure_at(depth)
  spec warmth = air * atmosphere * (freezing_point + water.temperature)
  spec needed = 100 * pressure * (freezing_point + coolest)
  prove (water.warmed(air) < 100 * pressure) == (warmth < needed)

  // The larger bubble's comparison is the same one, with both sides multiplied.
  prove (water.warmed(air * times) < 100 * times * pressure) == (warmth * times < needed * times)
}

pub proof fn full_warmth_makes_up_for_any_depth(air: Air, depth: Depth) {
  claim warm_water.bubble(air, depth) >= air
}

pub proof fn warm_water_swells_a_bubble_most(water: Water, air: Air, depth: Depth) {
  claim water.bubble(air, depth) <= warm_water.bubble(air, depth)
}
