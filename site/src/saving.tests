import test_tabs { BrowserTab, role, wait }
import ./browsing { first_dive, open_bottle, steady, text_of }

with test_tabs

// This tab is left while Pip is sinking, and another then lights the inn and is closed.
fn forgotten() -> BrowserTab {
  tab = open_bottle()
  tab.type(steady, "20")
  wait(2500ms)
  expect text_of(tab, "#verdict b") == "Pip is sinking."
  tab.hide()

  second = first_dive()
  second.click(role(:tab, "Otto"))
  for key in ["a", "a", "x"] { second.press(key) }
  wait(8s)
  expect text_of(second, "#home-count") == "1 of 5 home"
  second.close()
  tab
}

test "a look at a forgotten tab doesn't wipe out newer play" {
  tab = forgotten()
  tab.show()
  wait(1s)
  tab.close()
  expect text_of(open_bottle(), ".building.lit, #home-count") == "inn | 1 of 5 home"
}

test "playing in a forgotten tab makes its bottle the one that's remembered" {
  tab = forgotten()
  tab.show()
  wait(1s)
  tab.click(role(:tab, "Bruno"))

  // That's his trim already, but trimming is playing all the same.
  tab.type("Trim the bubble", "150")
  tab.close()
  next = open_bottle()
  next.click(role(:tab, "Bruno"))
  expect text_of(next, "#home-count") == "0 of 5 home" and next.value("Trim the bubble") == "150"
}
