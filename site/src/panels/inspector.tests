import test_tabs { BrowserTab, css, wait }
import ../browsing { drawn_at, open_bottle, squeeze_for, steady, text_of }

with test_tabs

fn figures(tab: BrowserTab) -> Text { text_of(tab, "#depth, #bubble, #load, #displaced") }

fn load_hangs_lower(tab: BrowserTab) -> Bool {
  drawn_at(tab, ".inspector .load-pan").1 > drawn_at(tab, ".inspector .water-pan").1
}

test "the scales and the figures follow Pip down and back" {
  tab = open_bottle()
  expect figures(tab) == "Air at 0 cm | 1.01 ml | 1,500 mg | 1,608 mg"
  expect text_of(tab, "#verdict b") == "Pip is floating." and not load_hangs_lower(tab)

  tab.type(steady, "20")
  wait(3s)
  expect text_of(tab, "#verdict")
    == "Pip is sinking. The load weighs more than the water pushed aside."
  wait(10s)

  // The bubble is now 1008 × 101,325 ÷ (101,325 + 20,000 + 8,436).
  expect figures(tab) == "Air at 86 cm | 0.79 ml | 1,500 mg | 1,387 mg"
  expect text_of(tab, "#verdict b") == "Pip is on the bottom." and load_hangs_lower(tab)

  // These are 24 × 787 ÷ 900, and 23 × 1387 ÷ 1500.
  expect tab.attribute(css(".inspector .air"), "height") == "21.0"
  expect tab.attribute(css(".inspector .poured"), "height") is some(level)
    and level.starts_with("21.26")

  tab.type(steady, "0")
  wait(2s)
  expect text_of(tab, "#verdict")
    == "Pip is rising. The water pushed aside weighs more than the load."
}

test "cargo adds to the load, and moves the line that the air has to reach" {
  tab = open_bottle()
  tab.click("Bruno")
  expect tab.attribute(css(".inspector .float-line"), "transform") == "translate(0.0 50.5)"
  expect text_of(tab, ".inspector .float-line text") == "air needed to float"
  squeeze_for(tab, 15s)
  wait(3s)
  expect figures(tab) == "Air at 77 cm | 2.93 ml | 4,450 mg | 4,331 mg"
  expect text_of(tab, "#verdict b") == "Bruno is stuck."
    and tab.count(css(".inspector .load-pan .bell")) == 1

  // The air starts at 26.5, and he needs 24 × 3050 ÷ 2100 of it.
  expect tab.attribute(css(".inspector .float-line"), "transform") == "translate(0.0 61.4)"
}
