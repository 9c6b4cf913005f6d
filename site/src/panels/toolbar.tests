import test_tabs { BrowserTab, css, role, wait }
import ../browsing {
  all_whereabouts, canceled, diver_depths, drawn_at, first_dive, flooding, hook, open_bottle,
  perform, squeeze_for, starting_over, steady, text_of,
}
import ../rules/avenue { Ornament }

with test_tabs

test "a new flood asks first, and then resets the bottle but not the guide" {
  tab = first_dive()
  perform(tab, canceled(flooding))
  expect diver_depths(tab) == [0, 0, 0, 0, 77]

  tab.type(steady, "40")
  tab.click("Warm the water")
  perform(tab, flooding)
  wait(4s)
  expect diver_depths(tab) == [0, 0, 0, 0, 0]
  expect text_of(tab, "#squeeze, #temperature") == "0 kPa | 20 °C"
  expect all_whereabouts(tab).count(place => place.starts_with("By the")) == 5
  expect text_of(tab, "#found-count") == "3 of 9 discovered"
}

fn ornament_lanes(tab: BrowserTab) -> List<Int> {
  Ornament.all.map(ornament => drawn_at(tab, "#ornament-{ornament.name}").0)
}

test "each flood washes the ornaments to new places" {
  tab = open_bottle()
  var seen = Set.of([ornament_lanes(tab)])
  for _ in 0..3 {
    perform(tab, flooding)
    seen.add(ornament_lanes(tab))
  }

  expect seen.size == 4
}

test "a flood redraws the divers at once, and stops the hovering clock" {
  tab = open_bottle()
  tab.click(role(:tab, "Hover like a fish"))
  tab.type(steady, "20")
  wait(4700ms)
  expect text_of(tab, "#hover-clock") == "3 of 15 seconds" and diver_depths(tab)[0] > 0
  perform(tab, flooding)
  expect text_of(tab, "#hover-clock") == "0 of 15 seconds" and diver_depths(tab)[0] == 0
}

fn steer(tab: BrowserTab, lane: Int) {
  while tab.is_enabled("Move left") { tab.click("Move left") }
  for _ in 0..lane { tab.click("Move right") }
}

test "a flooded avenue can be lit by a chain of all five divers" {
  set_time_limit(120s)
  tab = open_bottle()
  perform(tab, flooding)
  for (lower, upper) in [("Mabel", "Pip"), ("Otto", "Mabel"), ("Juno", "Otto"), ("Bruno", "Juno")] {
    hook(tab, lower, upper)
  }

  for _ in 0..2 * Ornament.all.size {
    lanes = ornament_lanes(tab)
    strays = Ornament.all.filter(ornament => lanes[Int(ornament)] != Int(ornament.home))
    next =
      strays.first_where(stray => not lanes.has(Int(stray.home))) else strays.first() else break
    steer(tab, lanes[Int(next)])
    squeeze_for(tab, 6s)
    wait(4s)

    // If its doorstep is blocked, it waits in the park.
    steer(tab, if lanes.has(Int(next.home)) { 5 } else { Int(next.home) })
    expect tab.count(css(".spark")) == 0
    tab.click("Let go of the {next.label}")
    wait(2s)
  }

  expect text_of(tab, "#label, #home-count") == "The avenue is alight! | 5 of 5 home"
  expect tab.count(css(".spark")) > 0
}

test "starting from the beginning forgets the discoveries for good" {
  tab = first_dive()
  tab.click("Next: Warm someone home")
  perform(tab, canceled(starting_over))
  expect text_of(tab, "#found-count") == "3 of 9 discovered"

  perform(tab, starting_over)
  wait(1s)
  expect text_of(tab, "#found-count, .lesson h2") == "0 of 9 discovered | Sink a diver"
  tab.reload()
  expect text_of(tab, "#found-count") == "0 of 9 discovered"
}

test "the chimes start off, and the divers go on diving with them on" {
  set_time_limit(120s)
  tab = open_bottle()
  expect tab.attribute("Chimes", "aria-pressed") == "false"
  tab.click("Chimes")
  tab.type(steady, "20")
  wait(9s)
  expect tab.attribute("Chimes", "aria-pressed") == "true" and diver_depths(tab) == [86, 0, 0, 0, 0]
}
