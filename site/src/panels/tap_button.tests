import test_tabs { BrowserTab, css, wait }
import ../browsing { open_on_phone, text_of }
import ../pointing { touch }
import ../spots

with test_tabs

fn tap_with_second_finger(tab: BrowserTab, target: Str) {
  box = tab.bounding_box(target)
  tab.finger_down(target, box.width / 2.0, box.height / 2.0, finger: 2)
  tab.finger_up(finger: 2)
}

test "a second finger stops the clock while the first is on the water" {
  set_time_limit(120s)
  tab = open_on_phone()
  wait(1s)
  touch(tab, spots.open_water)
  wait(2s)
  tap_with_second_finger(tab, "Stop the clock")
  wait(2s)
  expect text_of(tab, "#squeeze, #verdict b") == "20 kPa | Pip is sinking."
  tab.finger_up()
  tab.tap("Carry on")
  wait(2s)
  expect text_of(tab, "#squeeze") == "0 kPa"
}

test "a second finger warms the water and slows it while the first holds the button" {
  set_time_limit(120s)
  tab = open_on_phone()
  tab.finger_down("Hold to squeeze", 40.0, 20.0)
  tap_with_second_finger(tab, "Warm the water")
  wait(7s)
  expect text_of(tab, "#squeeze, #temperature") == "60 kPa | 60 °C"
  tap_with_second_finger(tab, "Slow motion")
  expect tab.attribute("Slow motion", "aria-pressed") == "true"
  tab.finger_up()
  tab.tap("Slow motion")
  expect tab.attribute("Slow motion", "aria-pressed") == "false"
}

// Each of these buttons is a switch, so one that acted twice would be back where it began.
fn is_on(tab: BrowserTab, button: Str) -> Bool {
  if button == ".stop" { return tab.is_visible("Carry on") }
  tab.attribute(css(button), "aria-pressed") == "true"
}

type Move = press | lift | other_press | other_lift

// These are all the ways in which a tap can fall among another finger's.
const orders: List<List<Move>> = [
  [:press, :lift],
  [:other_press, :press, :lift, :other_lift],
  [:other_press, :press, :other_lift, :lift],
  [:press, :other_press, :lift, :other_lift],
  [:press, :other_press, :other_lift, :lift],
]

test "a tap acts exactly once, wherever another finger is and whenever that comes or goes" {
  set_time_limit(120s)
  button = each(".stop", ".slow", ".warm")
  tab = open_on_phone()
  for (other, (x, y)) in [
    ("#scene", spots.open_water),
    ("#scene", spots.otto),
    (".squeeze", (9.0, 9.0)),
  ] {
    for order in orders {
      // The first tap is on the button's icon, which may be redrawn, and the second is beside it.
      for (is_first, inset) in [(true, icon_inset(tab, button)), (false, 8.0)] {
        for move in order {
          match move {
            :press => tab.finger_down(css(button), inset, 19.0, finger: 1)
            :lift => tab.finger_up(finger: 1)
            :other_press => tab.finger_down(css(other), x, y, finger: 2)
            :other_lift => tab.finger_up(finger: 2)
          }
        }

        expect is_on(tab, button) == is_first
      }
    }
  }

  tab.click(css(button))
  expect is_on(tab, button)
  tab.press_in(css(button), "enter")
  expect not is_on(tab, button)
}

fn icon_inset(tab: BrowserTab, button: Str) -> F64 {
  icon = tab.bounding_box(css("{button} svg"))
  icon.x + icon.width / 3.0 - tab.bounding_box(css(button)).x
}

test "a finger that slides off a button, scrolls from it or is interrupted does nothing" {
  set_time_limit(120s)
  button = each(".stop", ".slow", ".warm")
  tab = open_on_phone()
  touch(tab, spots.open_water, finger: 2)
  tab.finger_down(css(button), 40.0, 19.0)
  tab.finger_move(css(button), 40.0, -60.0)
  tab.finger_up()
  expect not is_on(tab, button)

  tab.finger_down(css(button), 40.0, 19.0)
  tab.cancel_touch()
  expect not is_on(tab, button)

  tab.finger_down(css(button), 40.0, 19.0)
  tab.finger_move(css(button), 40.0, -60.0)
  tab.finger_up()
  expect not is_on(tab, button) and tab.bounding_box(css("h1")).y < 0.0
}
