import test_tabs { wait }
import ./browsing { first_dive, open_bottle, text_of }

with test_tabs

test "S squeezes until it's let go, even if Shift is down by then" {
  tab = open_bottle()
  tab.key_down("s")
  wait(7s)
  expect text_of(tab, "#squeeze") == "60 kPa"
  tab.key_down("shift")
  tab.key_up("s")
  wait(2s)
  expect text_of(tab, "#squeeze") == "0 kPa"
}

test "a squeeze ends when its key is let go inside a dialog" {
  tab = open_bottle()
  tab.key_down("s")
  wait(2s)
  tab.click(each("For grown-ups", "Flood it again"))
  tab.key_up("s")
  tab.press("escape")
  wait(2s)
  expect text_of(tab, "#squeeze") == "0 kPa"
}

test "holding W doesn't flick the warmer on and off" {
  tab = open_bottle()
  tab.key_down("w")
  tab.key_repeat("w")
  wait(6s)
  expect text_of(tab, "#temperature") == "60 °C"
}

test "the lantern can be taken home by keys alone" {
  tab = first_dive()
  for key in ["e", "e", "d", "a", "a", "a", "a", "x"] { tab.press(key) }
  wait(3s)
  expect text_of(tab, ".building.lit") == "inn"
}

test "leaving the window ends a squeeze" {
  tab = open_bottle()
  tab.key_down("s")
  wait(7s)
  expect text_of(tab, "#squeeze") == "60 kPa"
  tab.hide()
  tab.show()
  wait(2s)
  expect text_of(tab, "#squeeze") == "0 kPa"
}
