import ./rules/diver { Diver, Name }
import ./rules/playing { after_first_dive, balanced, hold, left_alone, squeezed }
import ./rules/water { Squeeze, Temperature }

fn verdict(team: Team, water: Water) -> Text { "{headline(team, water)} {reason(team, water)}" }

test "a diver that displaces exactly its load is never said to rise or sink" {
  var bottle = Bottle()
  for (time, expected) in [
    (0s, "Pip is floating. Fully under, the water pushed aside is enough to hold up the load."),
    (3s, "Pip is hovering. The water pushed aside weighs exactly as much as the load."),
    (9s, "Pip is on the bottom. Stop squeezing, and the air will swell again."),
  ] {
    hold(edit bottle, squeezed, time)
    pip = bottle.team_of(:pip)
    expect verdict(pip, balanced(pip)) == expected
  }
}

test "a diver who's stuck is told to warm the water, whether or not it's being squeezed" {
  expect verdict(after_first_dive().team_of(:bruno), each(left_alone, squeezed))
    == "Bruno is stuck. Down here the air is too small, even with no squeeze. Warm the water."
}

fn expect_true_sinking_point(team: Team, temperature: Temperature) {
  said = sinking_point(team, Water { temperature })
  expect said.contains("the top") == not team.is_at_top()
  if said.words().list().filter_map(word => word.to_int()).first() is some(kilopascals) {
    expect team.lift(Water { squeeze: kilopascals * 1000, temperature }) < 0
  }

  if said.ends_with("with no squeeze") { expect team.lift(Water { temperature }) < 0 }
  if said == "Too warm to sink" {
    expect team.lift(Water { squeeze: 60_000, temperature }) >= 0
  }
}

test "whatever the card says about sinking is true of the diver at its present depth" {
  var team = Team(Diver { name: each(Name.pip, Name.bruno), trim: each(102..=155) })
  temperature = each(20_000, 45_000, 60_000)
  while not team.is_on_bottom() {
    expect_true_sinking_point(team, temperature)
    for _ in 0..10 { team.drift(squeezed, 20) }
  }

  team.pick_up(:postbox)
  expect_true_sinking_point(team, temperature)
}

test "in a chain that's anchored, it's the lowest diver who has to let go" {
  var bottle = Bottle()
  bottle.hook(:post_office, :inn)
  bottle.move(:inn, :park)
  hold(edit bottle, squeezed, 15s)
  expect verdict(bottle.team_of(:pip), bottle.water)
    == "Pip and Mabel are anchored. Even warmth won’t lift this. Let it go, then add air or hook on a friend."

  expect news(bottle) == "Bruno needs warmth"
  bottle.let_go(:bakery)
  expect news(bottle) == "Mabel has to let go"
  bottle.let_go(:park)
  expect news(bottle) is none
}

test "a chain's story is told of them all, with their load and their water added up" {
  var bottle = Bottle()
  bottle.hook(:post_office, :inn)
  bottle.move(:inn, :belfry)
  hold(edit bottle, squeezed, 15s)

  // Their bubbles, at 63 and 77 cm, are 609 and 878, and their glass is 1,400.
  figures = "Together they push aside 2,887 mg of water, less than their load of 3,950 mg."
  expect story(:catches(:mabel, :postbox), bottle)
    == "Mabel catches the postbox, because her empty hook came down to its ring. {figures}"
  expect story(:sets_off(:pip, :round_down, [:cooling, :squeezing]), bottle)
    == "Pip and Mabel turn round and sink at 60.0 kPa, because cooling shrank their bubbles and the squeeze shrank their bubbles. {figures}"
}

test "a story only mentions the squeeze if that was a cause" {
  var bottle = Bottle()
  hold(edit bottle, squeezed, 15s)
  for cause in Cause.all {
    told = story(:sets_off(:juno, each(Way.from_top, Way.round_up), [cause]), bottle)
    expect (told.contains("squeez") or told.contains("kPa")) == (cause is :squeezing | :easing)
  }
}

test "the reading has tenths just when the story gives a squeeze, and then it's the same figure" (
  turn: Turn,
  squeeze: Squeeze,
) {
  var bottle = Bottle()
  hold(edit bottle, Water { squeeze: each(squeeze, 0, 99, 100, 4000, 40_699) }, 6s)
  whole = "{bottle.water.squeeze / 1000} kPa"
  (told, reading) = (story(turn, bottle), squeeze_reading(bottle.water, turn))
  expect if told.contains("kPa") { told.contains(" at {reading}") } else { reading == whole }
  expect squeeze_reading(bottle.water, none) == whole
}
