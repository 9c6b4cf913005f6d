import test_tabs { wait }
import ./browsing { first_dive, text_of }

with test_tabs

test "a building that has been lit is still lit after a reload" {
  tab = first_dive()
  for control in ["Otto", "Move left", "Move left", "Let go of the lantern"] { tab.click(control) }
  wait(3s)
  tab.reload()
  expect text_of(tab, ".building.lit, #home-count") == "inn | 1 of 5 home"
}
