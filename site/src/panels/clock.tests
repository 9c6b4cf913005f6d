import test_tabs { role, wait }
import ../browsing { open_bottle, steady, text_of }

with test_tabs

test "slow motion runs the squeeze, the dive and the hovering clock at a quarter of their speed" {
  tab = open_bottle()
  wait(1s)
  tab.click(role(:tab, "Hover like a fish"))
  tab.click("Slow motion")
  tab.type(steady, "20")
  wait(4s)
  expect text_of(tab, "#squeeze, #verdict b") == "10 kPa | Pip is floating."
  wait(8s)
  expect text_of(tab, "#squeeze, #depth, #verdict b, #hover-clock")
    == "20 kPa | Air at 26 cm | Pip is sinking. | 1 of 15 seconds"
}

test "slow motion keeps the same time at any frame rate, until it's turned off" {
  tab = open_bottle()
  tab.set_frame_rate(each(4, 30, 144))
  wait(1s)
  tab.click("Slow motion")
  tab.click("Warm the water")

  // The water warms by 8 degrees a second.
  wait(2250ms)
  expect text_of(tab, "#temperature") == "24 °C"
  tab.click("Slow motion")
  wait(1s)
  expect text_of(tab, "#temperature") == "32 °C"
}
