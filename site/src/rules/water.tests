test "a bubble follows the gas law" {
  expect Water {}.bubble(1000, 0) == 1000

  // 1000 × 101,325 ÷ 161,325
  expect Water { squeeze: 60_000 }.bubble(1000, 0) == 628

  // 1000 × 101,325 ÷ 111,135
  expect Water {}.bubble(1000, street_depth) == 911

  // 1000 × 333.15 ÷ 293.15
  expect Water { temperature: 60_000 }.bubble(1000, 0) == 1136

  // 2000 × 313.15 ÷ 293.15 × 101,325 ÷ 136,230
  expect Water { squeeze: 30_000, temperature: 40_000 }.bubble(2000, 50 * centimeter) == 1589
}

test "the water changes gradually, and stops where it's asked to" {
  full = Water { squeeze: hardest_squeeze, temperature: warmest }
  expect Water {}.toward(full, 10) == Water { squeeze: 100, temperature: 20_080 }
  expect full.toward(Water {}, 10) == Water { squeeze: 59_600, temperature: 59_950 }

  near = Water { squeeze: 30, temperature: 20_010 }
  expect Water {}.toward(near, 10) == near
  expect near.toward(Water {}, 10) == Water {}
}
