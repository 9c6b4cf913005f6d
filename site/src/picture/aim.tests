import random
import test_tabs { css }
import ../browsing { open_bottle }
import ../rules/playing { hold, squeezed }
import ../rules/water { warm_water }

// How far each ornament's paint goes to either side of its ring.
table painted(ornament: Ornament) -> (F64, F64) {
  :cat     => (-15.0, 22.0)
  :lantern => (-15.0, 15.0)
  :postbox => (-14.0, 14.0)
  :bell    => (-21.0, 21.0)
  :horse   => (-26.0, 25.0)
}

test "the ornaments are drawn as wide as these tests take them to be" with test_tabs {
  set_time_limit(120s)
  tab = open_bottle()
  scene = tab.bounding_box(css("#scene"))
  scale = layout.width / scene.width
  for ornament in Ornament.all {
    box = tab.bounding_box(css("#ornament-{ornament.name}"))
    left = (box.x - scene.x) * scale - lane_x(Bottle().place_of(ornament).building)

    // The browser leaves out a line's thickness, which adds up to two units.
    expect -0.1 <= left - painted(ornament).0 <= 2.1
    expect -0.1 <= painted(ornament).1 - (left + box.width * scale) <= 2.1
  }
}

// An ornament or a diver whose lane-wide patch was tapped. `miss` is how far the tap was from its
// paint, and `dropped` is what should fall if this was the one that was meant.
data Near { miss: F64, from_middle: F64, dropped: Ornament? }

fn all_near(bottle: Bottle, motion: Motion, point: Point) -> List<Near> {
  var near = List<Near>()
  for ornament in Ornament.all {
    pose = motion.of_ornament(ornament)
    (x, y) = (point.x - pose.x, point.y - pose.y)
    if x.abs() > 30.0 or y < 0.0 or y > 54.0 { continue }
    near.push(Near {
      miss: max(0.0, max(painted(ornament).0 - x, x - painted(ornament).1)),
      from_middle: Point { x, y: y - 27.0 }.length(),
      dropped: if bottle.place_of(ornament).hold is :on_hook(_) { ornament } else { none },
    })
  }

  for name in Name.all {
    pose = motion.of_diver(name)
    (x, y) = (point.x - pose.x, point.y - pose.y)
    if x.abs() > 30.0 or y < 0.0 or y > 84.0 { continue }
    from_middle = Point { x, y: y - 42.0 }.length()
    near.push(Near { miss: max(0.0, x.abs() - 20.0), from_middle, dropped: none })
  }

  near
}

// This taps all over each ornament and round it, and counts the taps that were near several things.
fn tap_everywhere(bottle: Bottle, motion: Motion) -> Int {
  var crowded = 0
  for ornament in Ornament.all {
    pose = motion.of_ornament(ornament)
    for x in -33..=33 {
      for y in [-2.0, 1.0, 16.0, 47.0] {
        point = Point { x: pose.x + F64(x) + 0.25, y: pose.y + y }
        near = all_near(bottle, motion, point)
        tapped = near.filter(one => one.miss == 0.0).min_by(one => one.from_middle)
          else near.min_by(one => one.miss)
        expect handle_at(bottle, motion, point)?.cargo == tapped?.dropped
        if near.size > 1 { crowded += 1 }
      }
    }
  }

  crowded
}

fn play_and_tap(seed: Int) -> Int {
  var bottle = Bottle.flooded(seed), dice = random.new(seed), crowded = 0
  for _ in 0..8 {
    hold(edit bottle, squeezed, 15s)
    crowded += tap_everywhere(bottle, Motion(bottle))

    // The picture is also tapped while it's catching up with a shuffle, and things are falling.
    hold(edit bottle, warm_water, 20s)
    var motion = Motion(bottle)
    for _ in 0..6 {
      bottle.move(Building.all[dice.below(6)], Building.all[dice.below(6)])
    }

    bottle.let_go(Building.all[dice.below(6)])
    for _ in 0..5 { motion.follow(bottle, 20) }
    _ = tap_everywhere(bottle, motion)
  }

  crowded
}

test "in any game, a tap drops just the ornament that it's on or nearest to, if that one is held" {
  set_time_limit(120s)
  var crowded_games = 0
  for seed in 0..30 {
    if play_and_tap(seed) > 0 { crowded_games += 1 }
  }

  // This only makes sure that the games meet the case that matters.
  expect crowded_games >= 20
}
