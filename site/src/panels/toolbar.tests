import test_tabs { css, wait }
import ../browsing { diver_depths, first_dive, open_bottle, steady, text_of }

with test_tabs

test "a new flood asks first, and then resets the bottle but not the guide" {
  tab = first_dive()
  tab.click("Flood it again")
  tab.click("Cancel")
  expect diver_depths(tab) == [0, 0, 0, 0, 77]

  tab.type(steady, "40")
  tab.click("Warm the water")
  tab.click("Flood it again")
  tab.click("Flood it")
  wait(4s)
  expect diver_depths(tab) == [0, 0, 0, 0, 0]
  expect text_of(tab, "#squeeze, #temperature") == "0 kPa | 20 °C"
  expect tab.texts(css(".whereabouts")).count(place => place.starts_with("By the")) == 5
  expect text_of(tab, "#found-count") == "3 of 9 discovered"
}

test "starting from the beginning forgets the discoveries for good" {
  tab = first_dive()
  tab.click("Next: Warm someone home")
  tab.click("For grown-ups")
  tab.click("Start from the beginning")
  tab.click("Forget them")
  wait(1s)
  expect text_of(tab, "#found-count, .lesson h2") == "0 of 9 discovered | Sink a diver"
  tab.reload()
  expect text_of(tab, "#found-count") == "0 of 9 discovered"
}

test "the chimes start off, and the divers go on diving with them on" {
  set_time_limit(120s)
  tab = open_bottle()
  expect tab.attribute("Chimes", "aria-pressed") == "false"
  tab.click("Chimes")
  tab.type(steady, "20")
  wait(9s)
  expect tab.attribute("Chimes", "aria-pressed") == "true" and diver_depths(tab) == [86, 0, 0, 0, 0]
}
