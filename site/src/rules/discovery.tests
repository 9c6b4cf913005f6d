import ./playing { after_first_dive, left_alone, squeezed }
import ./water { warm_water }

// All that's seen while the water is held like this, in the order that it's seen.
fn seen(edit bottle: Bottle, wanted: Water, time: Duration) -> List<Discovery> {
  var lookout = Lookout(), found = List<Discovery>()
  for _ in 0..time.ms() / 20 {
    bottle.advance(wanted, 20)
    lookout.watch(bottle, 20)
    for discovery in Discovery.all {
      if not found.has(discovery) and lookout.sees(discovery, bottle) { found.push(discovery) }
    }
  }

  found
}

test "nothing is discovered by waiting, or by warming divers who don't need it" {
  var bottle = Bottle()
  expect seen(edit bottle, each(left_alone, warm_water), 30s) == []
}

test "an ordinary dive isn't taken for hovering, trimming or a rescue" {
  var bottle = Bottle()
  expect Set.of(seen(edit bottle, squeezed, 30s)) == Set.of([Discovery.sinking, :one_by_one])
  expect seen(edit bottle, left_alone, 30s) == [:sinking, :one_by_one, :lifting]
}

test "warmth counts when it lifts a diver who was stuck" {
  var bottle = after_first_dive()
  expect seen(edit bottle, warm_water, 30s) == [:sinking, :lifting, :warming]
}

test "trimming counts once Bruno leaves before Pip" {
  var bottle = Bottle()
  bottle.trim(:bruno, 105)
  expect seen(edit bottle, left_alone, 2s) == []
  expect seen(edit bottle, squeezed, 2s) == [:trimming]
}

test "giving Pip more air isn't making Bruno go first" {
  var bottle = Bottle()
  bottle.trim(:pip, 155)
  expect not seen(edit bottle, squeezed, 10s).has(:trimming)
}

fn is_down(bottle: Bottle, name: Name) -> Bool { not bottle.team_of(name).is_at_top() }

test "however they're trimmed, it counts just when nobody leaves before Bruno, and Pip is later" (
  trims: List<(Name, Trim)>,
) {
  var bottle = Bottle()
  for (name, trim) in trims { bottle.trim(name, trim) }
  var watched = copy bottle
  while not Name.all.any(name => is_down(watched, name)) { watched.advance(squeezed, 20) }
  went_first = is_down(watched, :bruno) and not is_down(watched, :pip)
  expect seen(edit bottle, squeezed, 7s).has(:trimming) == went_first
}

test "the hovering clock starts over when a diver touches the top" {
  var bottle = Bottle(), lookout = Lookout()
  for _ in 0..900 {
    is_high = bottle.team_of(:pip).depth < 300_000
    bottle.advance(if is_high { Water { squeeze: 15_000 } } else { left_alone }, 20)
    lookout.watch(bottle, 20)
  }

  expect lookout.seconds_adrift() == 16 and lookout.sees(:hovering, bottle)
  lookout.watch(Bottle(), 20)
  expect lookout.seconds_adrift() == 0 and not lookout.sees(:hovering, bottle)
}

test "a delivery counts when the first ornament lands at home" {
  var bottle = after_first_dive()
  bottle.move(:town_hall, :inn)
  bottle.let_go(:inn)
  expect seen(edit bottle, left_alone, 2s) == [:sinking, :lifting]
  expect seen(edit bottle, left_alone, 1s) == [:sinking, :lifting, :delivering]
}

test "teamwork counts when the horse is raised, and not when it's only caught" {
  var bottle = Bottle()
  bottle.hook(:belfry, :bakery)
  bottle.move(:bakery, :park)
  expect not seen(edit bottle, squeezed, 15s).has(:teamwork)
  expect bottle.team_of(:juno).cargo == :horse
  expect seen(edit bottle, warm_water, 15s).has(:teamwork)
}
