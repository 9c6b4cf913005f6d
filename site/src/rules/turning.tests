import random
import ./playing { after_first_dive, balanced, hold, left_alone, run, squeezed }
import ./timeline { Handling, Timeline }
import ./water { Step, warm_water, warmest }

fn turns(timeline: Timeline) -> List<Turn> { timeline.history.marks().map(mark => mark.turn) }

test "the first dive has thirteen turning points, whatever the steps are" {
  var timeline = Timeline(Bottle())
  step: Step = each(1, 4, 7, 17, 20)
  run(edit timeline, squeezed, 15s, step: step)
  run(edit timeline, left_alone, 20s, step: step)
  found = turns(timeline)
  expect found[..5] == Name.all.map(name => Turn.sets_off(name, :from_top, [:squeezing]))
  for i, kilopascals in [12, 22, 31, 41, 51] {
    snapshot = timeline.history.snapshots[timeline.history.marks()[i].position]
    expect (snapshot.bottle.water.squeeze - kilopascals * 1000).abs() < 1000
  }

  expect found[5..9] == [
    :catches(:mabel, :cat),
    :catches(:otto, :lantern),
    :catches(:juno, :postbox),
    :catches(:bruno, :bell),
  ]
  expect found[9..]
    == [Name.mabel, :otto, :juno, :pip].map(name => Turn.sets_off(name, :from_bottom, [:easing]))
}

test "ties go from left to right, and not by name" {
  var timeline = Timeline(Bottle())
  for name in Name.all { timeline.handle(:trim(name, 112)) }
  timeline.handle(:move(:inn, :park))
  timeline.handle(:move(:bakery, :post_office))
  run(edit timeline, squeezed, 2s)
  expect turns(timeline).filter_map(turn => turn.diver()) == [:bruno, :otto, :juno, :mabel, :pip]
  expect timeline.history.snapshots.count(snapshot => not snapshot.turns.is_empty()) == 1
}

test "a diver turns round once each way, even if it hovers as it does so" {
  var timeline = Timeline(Bottle())
  step: Step = each(1, 20)
  run(edit timeline, Water { squeeze: 20_000 }, 3s, step: step)
  run(edit timeline, left_alone, 600ms, step: step)
  run(edit timeline, Water { squeeze: 20_000 }, 2s, step: step)
  expect turns(timeline) == [
    :sets_off(:pip, :from_top, [:squeezing]),
    :sets_off(:pip, :round_up, [:easing]),
    :sets_off(:pip, :round_down, [:squeezing]),
  ]
}

// The timeline starts once the bottle has settled in this water.
fn settled(take bottle: Bottle, water: Water) -> Timeline {
  hold(edit bottle, water, 15s)
  Timeline(bottle)
}

test "a steady squeeze isn't blamed for what warming and cooling do" {
  var timeline = settled(Bottle(), Water { squeeze: 15_000 })
  run(edit timeline, Water { squeeze: 15_000, temperature: warmest }, 15s)
  run(edit timeline, Water { squeeze: 15_000 }, 15s)
  expect turns(timeline)
    == [:sets_off(:pip, :from_bottom, [:warming]), :sets_off(:pip, :from_top, [:cooling])]
}

test "warmth gets its share when easing alone would have left Bruno stuck" {
  var timeline = settled(after_first_dive(), Water { squeeze: 60_000, temperature: warmest })
  run(edit timeline, warm_water, 2s)
  expect turns(timeline).has(:sets_off(:bruno, :from_bottom, [:warming, :easing]))
  expect turns(timeline).has(:sets_off(:pip, :from_bottom, [:easing]))
}

test "a growing squeeze isn't blamed for trimming, even across a stop" {
  var timeline = Timeline(Bottle())
  run(edit timeline, squeezed, 800ms)
  timeline.handle(:trim(:bruno, 105))
  if each(false, true) {
    timeline.stop()
    timeline.carry_on()
  }

  run(edit timeline, squeezed, 100ms)
  expect turns(timeline) == [:sets_off(:bruno, :from_top, [:trimming])]
}

test "an easing squeeze gets no credit for letting go, on the street or above it" {
  var timeline = settled(Bottle(), squeezed)
  run(edit timeline, left_alone, 1s)
  timeline.handle(:let_go(:bakery))
  run(edit timeline, left_alone, 100ms)
  expect turns(timeline) == [:sets_off(:bruno, :from_bottom, [:letting_go])]

  timeline = Timeline(after_first_dive())
  run(edit timeline, Water { squeeze: 13_000 }, 3s)
  timeline.handle(:let_go(:belfry))
  run(edit timeline, left_alone, 20ms)
  expect turns(timeline).last() == :sets_off(:juno, :round_up, [:letting_go])
}

test "letting go is named alone if it was enough, even in water that had to be warmed first" {
  var bottle = after_first_dive()
  bottle.trim(:pip, 105)
  bottle.pass(:belfry, :inn)
  is_warm = each(false, true)
  water = if is_warm { warm_water } else { left_alone }
  var timeline = settled(bottle, water)
  timeline.handle(:let_go(:inn))
  run(edit timeline, water, 1s)
  expected: List<Turn> = if is_warm { [:sets_off(:pip, :from_bottom, [:letting_go])] } else { [] }
  expect turns(timeline) == expected
}

test "a pass is no turning point, but it's the only cause when it's enough to sink the taker" {
  var timeline = Timeline(after_first_dive())
  timeline.handle(:pass(:post_office, :inn))
  run(edit timeline, left_alone, 1s)
  timeline.handle(:pass(:inn, :post_office))
  run(edit timeline, squeezed, 100ms)
  expect turns(timeline) == []

  timeline.handle(:pass(:belfry, :inn))
  run(edit timeline, squeezed, 100ms)
  expect turns(timeline) == [:sets_off(:pip, :from_top, [:passing])]
}

// With the cat, Pip can stand 0.8 kPa of squeeze, and each step adds 0.2.
test "a pass shares the blame with the squeeze only if they tip the scales in the same step" {
  lead = each(60ms, 80ms)
  why: List<Cause> = if lead == 80ms { [:passing, :squeezing] } else { [:squeezing] }
  var timeline = Timeline(after_first_dive())
  run(edit timeline, squeezed, lead)
  timeline.handle(:pass(:post_office, :inn))
  run(edit timeline, squeezed, 100ms)
  expect turns(timeline) == [:sets_off(:pip, :from_top, why)]
}

test "settling on the street after letting go is no turning point" {
  var timeline = settled(Bottle(), squeezed)
  timeline.handle(:let_go(:bakery))
  run(edit timeline, squeezed, 3s)
  expect turns(timeline) == [] and timeline.present.team_of(:bruno).is_on_bottom()
}

test "a chain turns as one, and unhooking is a turning point only for whoever then sinks" {
  var timeline = Timeline(Bottle())
  timeline.handle(:hook(:inn, :bakery))
  timeline.handle(:hook(:post_office, :belfry))
  run(edit timeline, Water { squeeze: 15_000 }, 3s)
  timeline.handle(:unhook(:bakery))
  timeline.handle(:unhook(:belfry))
  run(edit timeline, Water { squeeze: 15_000 }, 3s)
  expect turns(timeline) == [:sets_off(:pip, :from_top, [:unhooking])]

  timeline = Timeline(Bottle())
  timeline.handle(:trim(:mabel, 112))
  timeline.handle(:move(:inn, :park))
  run(edit timeline, Water { squeeze: 12_000 }, 3s)
  timeline.handle(:hook(:post_office, :park))
  run(edit timeline, Water { squeeze: 12_000 }, 30s)
  expect turns(timeline) == [:sets_off(:pip, :from_top, [:hooking]), :catches(:mabel, :horse)]
}

test "any freed diver that has only hovered makes no turning point as it sets off, up or down" {
  (name, change) = (Name.all[each(0..4)], each(-1000, 1000))
  var bottle = Bottle()
  bottle.hook(bottle.lane_of(name), :bakery)
  var freed = copy bottle
  freed.unhook(:bakery)
  water = balanced(freed.team_of(name))

  var timeline = settled(bottle, water)
  timeline.handle(:unhook(:bakery))
  run(edit timeline, water, each(20ms, 5s))
  expect timeline.present.team_of(name).depth == 140_000
  run(edit timeline, Water { squeeze: water.squeeze + change }, 1s)
  expect (timeline.present.team_of(name).depth - 140_000) * change > 0
  expect not turns(timeline).any(turn => turn.diver() == name)
}

test "nor is a diver who has hovered since letting go on the street said to leave the bottom" {
  var freed = after_first_dive()
  freed.let_go(:bakery)
  water = balanced(freed.team_of(:bruno))

  var timeline = settled(after_first_dive(), water)
  timeline.handle(:let_go(:bakery))
  run(edit timeline, water, 5s)
  expect timeline.present.team_of(:bruno).depth == 770_000
  run(edit timeline, Water { squeeze: water.squeeze - 1000 }, 1s)
  expect timeline.present.team_of(:bruno).depth < 770_000
  expect not turns(timeline).any(turn => turn.diver() == :bruno)
}

test "an ornament comes home once, whether it falls there or is set down just before a stop" {
  var timeline = Timeline(after_first_dive())
  timeline.handle(:move(:town_hall, :inn))
  is_set_down = each(false, true)
  if is_set_down { run(edit timeline, squeezed, 15s) }
  timeline.handle(:let_go(:inn))
  if not is_set_down { run(edit timeline, left_alone, 3s) }
  timeline.stop()
  expect turns(timeline).last() == :lands(:lantern)
  timeline.carry_on()
  run(edit timeline, squeezed, 1s)
  expect turns(timeline).count(turn => turn is :lands(_)) == 1
}

test "a bottle that's reloaded in the middle of a dive only has the turning points still to come" {
  var bottle = Bottle()
  hold(edit bottle, Water { squeeze: 20_000 }, 3s)
  var timeline = Timeline(bottle)
  run(edit timeline, left_alone, 8s)
  expect turns(timeline) == [:sets_off(:pip, :round_up, [:easing])]
}

fn some_handling(edit dice: random.Rng) -> Handling {
  (here, there) = (Building.all[dice.below(6)], Building.all[dice.below(6)])
  match dice.below(6) {
    0 => :trim(Name.all[dice.below(5)], 102 + dice.below(54))
    1 => :move(here, there)
    2 => :hook(here, there)
    3 => :unhook(here)
    4 => :pass(here, there)
    else => :let_go(here)
  }
}

test "in any game, a team that sets off has a cause, and its figures point the way that it goes" (
  seed: Int,
) {
  var timeline = Timeline(Bottle.flooded(seed)), dice = random.new(seed)
  for _ in 0..30 {
    wanted = Water { squeeze: 20_000 * dice.below(4), temperature: 20_000 + 40_000 * dice.below(2) }
    for _ in 0..4 {
      timeline.handle(some_handling(edit dice))
      run(edit timeline, wanted, 500ms)
    }
  }

  expect not turns(timeline).is_empty()
  for mark in timeline.history.marks() {
    :sets_off(name, way, why) = mark.turn else continue
    bottle = timeline.history.snapshots[mark.position].bottle
    lift = bottle.team_of(name).lift(bottle.water)
    expect not why.is_empty() and lift != 0 and (lift > 0) == way.is_up
  }
}
