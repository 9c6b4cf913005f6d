import test_tabs { wait }
import ./browsing { first_dive, open_bottle, text_of }

with test_tabs

test "S squeezes until it's let go, even if Shift is down by then" {
  tab = open_bottle()
  tab.key_down("s")
  wait(7s)
  expect text_of(tab, "#squeeze") == "60 kPa"
  tab.key_down("shift")
  tab.key_up("s")
  wait(2s)
  expect text_of(tab, "#squeeze") == "0 kPa"
}

test "a squeeze ends when its key is let go inside a dialog" {
  tab = open_bottle()
  tab.key_down("s")
  wait(2s)
  tab.click(each("For grown-ups", "Flood it again"))
  tab.key_up("s")
  tab.press("escape")
  wait(2s)
  expect text_of(tab, "#squeeze") == "0 kPa"
}

test "holding W doesn't flick the warmer on and off, and a second press turns it off" {
  tab = open_bottle()
  tab.key_down("w")
  tab.key_repeat("w")
  wait(6s)
  expect text_of(tab, "#temperature") == "60 °C"
  tab.key_up("w")
  tab.press("w")
  wait(9s)
  expect text_of(tab, "#temperature") == "20 °C"
}

test "D moves the chosen diver right, and A moves it back" {
  tab = open_bottle()
  tab.press("d")
  expect text_of(tab, "#over") == "Over the post office"
  tab.press("a")
  expect text_of(tab, "#over") == "Over the inn"
}

test "the lantern can be taken home by keys alone" {
  tab = first_dive()
  for key in ["e", "e", "d", "a", "a", "a", "a", "x"] { tab.press(key) }
  wait(3s)
  expect text_of(tab, ".building.lit") == "inn"
}

test "leaving the window ends a squeeze" {
  tab = open_bottle()
  tab.key_down("s")
  wait(7s)
  expect text_of(tab, "#squeeze") == "60 kPa"
  tab.hide()
  tab.show()
  wait(2s)
  expect text_of(tab, "#squeeze") == "0 kPa"
}
