import ./playing { run }
import ./water { hardest_squeeze, warmest }

fn seconds_covered(timeline: Timeline) -> F64 {
  F64(timeline.history.newest().time - timeline.history.snapshots[0].time) / 1000.0
}

test "time in which nothing changes is left out" {
  var timeline = Timeline(Bottle())
  run(edit timeline, Water {}, 2m)
  expect timeline.history.snapshots.size == 1

  // A squeeze this gentle takes a second to build and a quarter to ease, and moves nobody.
  run(edit timeline, Water { squeeze: 10_000 }, 2m, step: 10)
  run(edit timeline, Water {}, 2m, step: 10)
  expect seconds_covered(timeline) == 1.25
}

test "a long game keeps its last minute, in about as many snapshots whatever the steps are" {
  var timeline = Timeline(Bottle())
  step = each(1, 4, 17, 20)
  for _ in 0..8 {
    run(edit timeline, Water { temperature: warmest }, 5s, step: step)
    run(edit timeline, Water { squeeze: hardest_squeeze }, 5s, step: step)
  }

  expect 59.95 <= seconds_covered(timeline) <= 60.0
  expect 1200 <= timeline.history.snapshots.size <= 1800
}

test "each place that a diver has rested can be seen again, and so can a move just before the stop" {
  var timeline = Timeline(Bottle())
  for (from, to) in [(Building.inn, Building.park), (:park, :belfry), (:belfry, :town_hall)] {
    run(edit timeline, Water {}, 100ms, step: 1)
    timeline.handle(:move(from, to))
  }

  timeline.stop()
  expect timeline.history.snapshots.map(snapshot => snapshot.bottle.lane_of(:pip))
    == [:inn, :park, :belfry, :town_hall]
}

type Event =
  | wait(Water, Step)
  | handle(Handling)
  | stop
  | carry_on
  | slide(share: u8)
  | toggle_replay
  | visit(Side)

test "whatever is done, the bottle matches one with no clock, and the past is what that went through" (
  seed: u8,
  events: List<Event>,
) {
  var plain = Bottle.flooded(seed), is_running = true
  var timeline = Timeline(plain), passed: List<Bottle> = [plain]
  for event in events {
    match event {
      :wait(wanted, step) => for _ in 0..100 {
        timeline.advance(wanted, step)
        timeline.replay(step)
        if is_running { plain.advance(wanted, step) }
        passed.push(plain)
      }
      :handle(handling) => {
        timeline.handle(handling)
        if is_running { handle_plainly(edit plain, handling) }
        passed.push(plain)
      }
      :stop => {
        timeline.stop()
        is_running = false
      }
      :carry_on => {
        timeline.carry_on()
        is_running = true
      }
      :slide(share) => timeline.slide_to(timeline.last_position() * share / 255)
      :toggle_replay => timeline.toggle_replay()
      :visit(side) => _ = timeline.visit(side)
    }

    expect timeline.present == plain
    if is_running { expect timeline.shown() == plain }
  }

  timeline.stop()
  var found = 0
  for position in 0..=timeline.last_position() {
    timeline.slide_to(position)
    found += passed[found..].find(timeline.shown()) else panic("the bottle was never like that")
  }

  expect timeline.shown() == plain
}

fn handle_plainly(edit bottle: Bottle, handling: Handling) {
  match handling {
    :trim(name, trim) => bottle.trim(name, trim)
    :move(from, to) => bottle.move(from, to)
    :hook(lower, upper) => bottle.hook(lower, upper)
    :unhook(building) => bottle.unhook(building)
    :let_go(building) => bottle.let_go(building)
    :pass(from, to) => bottle.pass(from, to)
  }
}
