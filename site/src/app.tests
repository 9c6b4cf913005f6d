import test_tabs { BrowserTab, becomes_true, css, role, wait }
import ./browsing {
  all_whereabouts, diver_depths, drawn_at, first_dive, hook, open_bottle, perform, squeeze_for,
  steady, text_of,
}
import ./pointing { touch }
import ./spots

with test_tabs

fn kilopascals(tab: BrowserTab) -> Int {
  text_of(tab, "#squeeze").replace(" kPa", "").to_int() else panic("not a number")
}

test "the first dive goes as README.md says" {
  tab = open_bottle()
  expect diver_depths(tab) == [0, 0, 0, 0, 0]
  expect text_of(tab, "#label") == "Press and hold to squeeze"

  tab.type(steady, "60")
  wait(15s)
  expect text_of(tab, "#squeeze") == "60 kPa" and diver_depths(tab) == [86, 77, 77, 77, 77]

  tab.type(steady, "0")
  wait(15s)
  expect diver_depths(tab) == [0, 0, 0, 0, 77] and text_of(tab, "#label") == "Bruno needs warmth"
  expect all_whereabouts(tab)
    == ["On Mabel’s hook", "On Otto’s hook", "On Juno’s hook", "On Bruno’s hook", "By the park"]

  tab.click("Warm the water")
  wait(15s)
  expect drawn_at(tab, "#ornament-bell") == (4, 14)

  perform(tab, [:click(role(:tab, "Otto")), :keys("a a x"), :wait(3s)])
  expect text_of(tab, ".building.lit, #home-count") == "inn | 1 of 5 home"
}

test "a steady squeeze shrinks every bubble, and sinks only the divers with least to spare" {
  tab = open_bottle()
  expect diver_depths(tab) == [0, 0, 0, 0, 0]
  expect tab.attribute(css("#diver-bruno .air"), "height") == "36.0"

  tab.type(steady, "25")
  wait(20s)
  expect text_of(tab, "#squeeze") == "25 kPa"
  expect diver_depths(tab) == [86, 77, 0, 0, 0]

  // These are 36 × 101.3 ÷ 126.3 at the top, and 26.9 × 101.3 ÷ 134.8 on the street.
  expect tab.attribute(css("#diver-bruno .air"), "height") == "28.9"
  expect tab.attribute(css("#diver-pip .air"), "height") == "20.2"
}

test "warmth brings up the diver who stayed down, and the water cools again afterward" {
  tab = open_bottle()
  squeeze_for(tab, 15s)
  wait(20s)
  expect diver_depths(tab) == [0, 0, 0, 0, 77]

  tab.click("Warm the water")
  wait(15s)
  expect text_of(tab, "#temperature") == "60 °C" and diver_depths(tab) == [0, 0, 0, 0, 0]
  tab.click("Warm the water")
  wait(10s)
  expect text_of(tab, "#temperature") == "20 °C"
}

test "the button squeezes while a key holds it, and then falls back to the steady squeeze" {
  tab = open_bottle()
  tab.type(steady, "5")
  tab.focus("Hold to squeeze")
  tab.key_down("space")
  wait(7s)
  expect text_of(tab, "#squeeze") == "60 kPa"
  tab.key_up("space")
  wait(2s)
  expect text_of(tab, "#squeeze") == "5 kPa"
}

test "moving the focus away ends a key's squeeze" {
  tab = open_bottle()
  tab.focus("Hold to squeeze")
  tab.key_down("enter")
  wait(7s)
  expect text_of(tab, "#squeeze") == "60 kPa"
  tab.focus(steady)
  wait(2s)
  expect text_of(tab, "#squeeze") == "0 kPa"
}

test "the bottle stays squeezed until the last finger leaves it, or the touch is interrupted" {
  tab = open_bottle()
  touch(tab, spots.open_water, finger: 1)
  touch(tab, spots.water_over(:bakery), finger: 2)
  tab.finger_up(finger: 1)
  wait(7s)
  expect text_of(tab, "#squeeze") == "60 kPa"
  tab.cancel_touch()
  wait(2s)
  expect text_of(tab, "#squeeze") == "0 kPa"
}

test "a touch on the button ends its squeeze when it's interrupted" {
  tab = open_bottle()
  tab.finger_down("Hold to squeeze", 20.0, 20.0)
  wait(7s)
  expect text_of(tab, "#squeeze") == "60 kPa"
  tab.cancel_touch()
  wait(2s)
  expect text_of(tab, "#squeeze") == "0 kPa"
}

test "a press that slides off the button still ends when it's let go" {
  tab = open_bottle()
  tab.hover("Hold to squeeze")
  tab.pointer_down()
  wait(7s)
  tab.point_at(css("h1"), 5.0, 5.0)
  expect text_of(tab, "#squeeze") == "60 kPa"
  tab.pointer_up()
  wait(2s)
  expect text_of(tab, "#squeeze") == "0 kPa"
}

test "a tab that was hidden for minutes carries on from where it was" {
  tab = open_bottle()
  tab.type(steady, "60")
  wait(1s)
  tab.hide()
  before = kilopascals(tab)
  wait(5m)
  tab.show()
  expect becomes_true(1s, () => kilopascals(tab) > before)

  // A squeeze grows by 2.5 kPa in a quarter of a second.
  expect kilopascals(tab) - before is 2 | 3
}

test "the water keeps the same time at any frame rate" {
  tab = open_bottle()
  tab.set_frame_rate(each(4, 30, 144))
  wait(1s)
  tab.type(steady, "60")
  wait(3s)

  // It grows by 10 kPa a second.
  expect kilopascals(tab) == 30
}

test "a line shows how deep is too deep, until the water is warmed" {
  tab = open_bottle()
  expect tab.count(css(".no-return")) == 0
  squeeze_for(tab, 15s)

  // Bruno has 3150 of air and needs 3050 for the bell. That 3.3% to spare lasts for 34 cm.
  expect drawn_at(tab, ".no-return") == (4, 34)
  tab.click("Warm the water")
  wait(6s)
  expect tab.count(css(".no-return")) == 0
}

test "the bottle's label says how to begin, and who needs help" {
  tab = open_bottle()
  expect text_of(tab, "#label") == "Press and hold to squeeze"
  squeeze_for(tab, 15s)
  wait(2s)
  expect text_of(tab, "#label") == "Bruno needs warmth"
  tab.click("Warm the water")
  wait(5s)
  expect text_of(tab, "#label") == ""
}

fn deliver(tab: BrowserTab, diver: Str, move: Str, times: Int, ornament: Str) {
  tab.click(role(:tab, diver))
  for _ in 0..times { tab.click(move) }
  tab.click("Let go of the {ornament}")
}

test "the whole avenue can be lit by following the guide" {
  set_time_limit(120s)
  tab = first_dive()
  tab.click("Warm the water")
  wait(10s)
  tab.click("Warm the water")
  deliver(tab, "Bruno", "Move left", 1, "bell")
  deliver(tab, "Juno", "Move left", 3, "postbox")
  deliver(tab, "Mabel", "Move right", 2, "cat")
  deliver(tab, "Otto", "Move left", 2, "lantern")
  wait(8s)
  expect text_of(tab, ".building.lit") == "inn | post office | belfry | bakery"
  expect text_of(tab, "#found-count, #home-count") == "5 of 9 discovered | 4 of 5 home"

  hook(tab, "Juno", "Bruno")
  for _ in 0..2 { tab.click("Move right") }
  squeeze_for(tab, 12s)
  tab.click("Warm the water")
  wait(10s)
  deliver(tab, "Juno", "Move left", 3, "horse")
  wait(3s)
  expect text_of(tab, "#label, #found-count, #home-count")
    == "The avenue is alight! | 7 of 9 discovered | 5 of 5 home"
  expect tab.count(css(".building.lit")) == 6
}

test "the page fits a phone, a tablet and a laptop, with the bottle and its buttons in view" {
  set_time_limit(120s)
  (width, height) = each((320, 640), (390, 750), (820, 1100), (1366, 680))
  tab = open_bottle()
  tab.resize(width, height)
  expect not tab.overflows_horizontally(css("html, .panel"))
  for target in [css("#scene"), role(:button, "Warm the water")] {
    box = tab.bounding_box(target)
    expect box.y + box.height <= F64(height)
  }
}

test "the bottle, the scales and all the clock's controls are in view together" {
  set_time_limit(120s)
  (width, height, scales) = each((390, 800, ".glance"), (1366, 768, ".inspector svg:has(.beam)"))
  tab = first_dive()
  tab.resize(width, height)
  for control in ["Slow motion", "Stop the clock", "Previous", "Previous"] { tab.tap(control) }
  expect text_of(tab, "#story").starts_with("12 of 13 Juno")
  expect not tab.overflows_horizontally(css("html, .panel"))
  boxes = tab.bounding_boxes(css(".glass, {scales}, .clock"))
  expect boxes.size == 3 and tab.bounding_box(css("h1")).y >= 0.0
  for box in boxes {
    expect box.x >= 0.0 and box.x + box.width <= F64(width) and box.y + box.height <= F64(height)
    expect boxes.count(other => other.overlaps(box)) == 1
  }

  if width == 390 {
    expect text_of(tab, ".glance :is(b, dd)") == "Juno is rising. | 3,450 mg | 3,462 mg | 4.0 kPa"
  } else {
    expect not tab.is_visible(css(".glance"))
  }
}

test "on a phone, the first discoveries don't cover the button that warms the water" {
  set_time_limit(120s)
  tab = open_bottle()
  tab.resize(390, 750)
  tab.key_down("s")
  wait(7s)
  button = tab.bounding_box(role(:button, "Warm the water"))
  expect not tab.bounding_boxes(css(".toast")).any(toast => toast.overlaps(button))
}

test "on any screen, three notices at once leave the bottle and every control in view" {
  set_time_limit(120s)
  (width, height) = each((320, 640), (390, 750), (844, 390), (820, 1100), (1100, 600), (1366, 680))
  tab = open_bottle()

  // Otherwise a notice would be measured while it's still sliding in.
  tab.set_reduced_motion(true)

  // With Bruno trimmed right down, one long squeeze makes three discoveries.
  tab.click(role(:tab, "Bruno"))
  tab.type("Trim the bubble", "110")
  tab.resize(width, height)
  tab.key_down("s")
  expect becomes_true(10s, () => tab.count(css(".toast")) == 3)
  expect tab.is_visible("Discovered: Sink a diver")
  needed = tab.bounding_boxes(css(".glass, .panel :is(button, input), .toolbar button"))
  for toast in tab.bounding_boxes(css(".toast")) {
    expect not needed.any(box => box.overlaps(toast))
  }
}

test "nothing that's pressed at random breaks the page" {
  set_time_limit(120s)
  open_bottle().run_random_steps(60)
}
