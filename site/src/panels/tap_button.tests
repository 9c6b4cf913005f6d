import test_tabs { BrowserTab, css, wait }
import ../browsing { open_on_phone, text_of }

with test_tabs

fn tap_with_second_finger(tab: BrowserTab, target: Str) {
  box = tab.bounding_box(target)
  tab.finger_down(target, box.width / 2.0, box.height / 2.0, finger: 2)
  tab.finger_up(finger: 2)
}

test "a second finger stops the clock while the first is on the water" {
  set_time_limit(120s)
  tab = open_on_phone()
  wait(1s)
  tab.finger_down(css("#scene"), 310.0, 500.0)
  wait(2s)
  tap_with_second_finger(tab, "Stop the clock")
  wait(2s)
  expect text_of(tab, "#squeeze, #verdict b") == "20 kPa | Pip is sinking."
  tab.finger_up()
  tab.tap("Carry on")
  wait(2s)
  expect text_of(tab, "#squeeze") == "0 kPa"
}

test "a second finger warms the water and slows it while the first holds the button" {
  set_time_limit(120s)
  tab = open_on_phone()
  tab.finger_down("Hold to squeeze", 40.0, 20.0)
  tap_with_second_finger(tab, "Warm the water")
  wait(7s)
  expect text_of(tab, "#squeeze, #temperature") == "60 kPa | 60 °C"
  tap_with_second_finger(tab, "Slow motion")
  expect tab.attribute("Slow motion", "aria-pressed") == "true"
  tab.finger_up()
  tab.tap("Slow motion")
  expect tab.attribute("Slow motion", "aria-pressed") == "false"
}
