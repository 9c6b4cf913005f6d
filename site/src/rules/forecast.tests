import ./bottle { Bottle }
import ./diver { Diver }
import ./playing { after_first_dive, hold, left_alone, squeezed }

test "each percent of spare air takes about a kilopascal to squeeze away" {
  expect sinking_squeeze(Team(Diver { name: :pip, trim: 112 }), left_alone) == 13
  expect sinking_squeeze(Team(Diver { name: :bruno, trim: 150 }), squeezed) == 51
  expect sinking_squeeze(Team(Diver { name: :pip, trim: 112 }), warm_water) == 28
  expect sinking_squeeze(Team(Diver { name: :bruno, trim: 150 }), warm_water) is none
}

test "each percent of spare air lasts for about ten centimeters" {
  lean = Team(Diver { name: :pip, trim: 104 })
  expect point_of_no_return(lean, left_alone) == 41 and point_of_no_return(lean, squeezed) == 41
  expect point_of_no_return(lean, warm_water) is none
  expect point_of_no_return(Team(Diver { name: :pip, trim: 112 }), left_alone) is none
}

test "a diver comes back from above its point of no return, and not from below" (
  diver: Diver,
  steps: u8,
) {
  var team = Team(diver)
  limit = point_of_no_return(team, left_alone) else 100
  for _ in 0..steps { team.drift(squeezed, 20) }
  if team.depth >= limit * centimeter { expect team.lift(left_alone) <= 0 }
  if team.depth <= (limit - 1) * centimeter { expect team.lift(left_alone) > 0 }
}

test "a diver's plight follows it down and up" {
  var bottle = Bottle()
  for (wanted, time, expected) in [
    (left_alone, 1s, Plight.floating),
    (squeezed, 3s, Plight.sinking),
    (squeezed, 9s, Plight.held_down),
    (left_alone, 3s, Plight.rising),
  ] {
    hold(edit bottle, wanted, time)
    expect plight(bottle.team_of(:pip), bottle.water) == expected
  }
}

test "the bell needs warmth, and the horse needs more than that" {
  expect plight(after_first_dive().team_of(:bruno), left_alone) == :needs_warmth

  var bottle = Bottle()
  bottle.move(:bakery, :park)
  hold(edit bottle, squeezed, 15s)
  expect plight(bottle.team_of(:bruno), bottle.water) == :overloaded
}
