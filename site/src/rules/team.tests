const pip = Diver { name: :pip, trim: 112 }
const bruno = Diver { name: :bruno, trim: 150 }

test "a team's load is its glass and its cargo" {
  expect Team { divers: [pip] }.load() == 1500
  expect Team { divers: [pip, bruno], cargo: :bell }.load() == 1500 + 3500 + 950
}

test "each bubble in a chain is sized at its own depth" {
  // Pip has 1008 of air at the top. Bruno's 3150 is 14 cm down, where it shrinks to 3107.
  expect Team { divers: [pip, bruno] }.displaced(Water {}) == 600 + 1008 + 1400 + 3107
  expect Team { divers: [bruno, pip] }.displaced(Water {}) == 1400 + 3150 + 600 + 994
}

fn depth_after_a_step(take team: Team, water: Water) -> Depth {
  team.drift(water, 10)
  team.depth
}

test "the same diver rises from the shallows and sinks from the deep" {
  lean = Diver { name: :pip, trim: 104 }
  shallow = Team { divers: [lean], depth: 30 * centimeter }
  deep = Team { divers: [lean], depth: 50 * centimeter }
  expect depth_after_a_step(shallow, Water {}) < shallow.depth
  expect depth_after_a_step(deep, Water {}) > deep.depth
  expect depth_after_a_step(deep, Water { temperature: 30_000 }) < deep.depth
}

test "a diver that displaces exactly its load stays where it is" {
  team = Team { divers: [Diver { name: :pip, trim: 104 }], depth: 41 * centimeter }
  expect team.lift(Water {}) == 0
  expect depth_after_a_step(team, Water {}) == team.depth
}

test "no diver can lift the horse alone, but the two largest can" {
  for name in Name.all {
    expect Team { divers: [Diver { name, trim: 155 }], cargo: :horse }.lift(warm_water) < 0
  }

  pair: List<Diver> = [Diver { name: :juno, trim: 139 }, Diver { name: :bruno, trim: 148 }]
  expect Team { divers: pair, depth: 63 * centimeter, cargo: :horse }.lift(warm_water) > 0
}

test "lift agrees with the textbook's formulas" (diver: Diver, water: Water, depth: Depth) {
  pascals = 101_325.0 + F64(water.squeeze) + 1000.0 * 9.81 * F64(depth) / 1e6
  kelvins = 273.15 + F64(water.temperature) / 1000.0
  weight = F64(diver.name.weight)
  air = (weight - weight / 2.5) * F64(diver.trim) / 100.0
  expected = weight / 2.5 + air * (101_325.0 / pascals) * (kelvins / 293.15)
  expect (F64(diver.displaced(water, depth)) - expected).abs() < 1.1
}
