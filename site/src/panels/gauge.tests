import test_tabs { BrowserTab, css, wait }
import ../browsing { open_bottle, steady }

with test_tabs

// Where each match ends on the gauge's scale.
fn kilopascals(tab: BrowserTab, selector: Str) -> List<F64> {
  track = tab.bounding_box(css(".track"))
  tab.bounding_boxes(css(selector))
    .map(box => ((box.x + box.width - track.x) / track.width * 60.0).round())
}

test "the gauge shows the squeeze, and how much each diver can stand" {
  tab = open_bottle()
  expect tab.texts(css(".bar")) == ["Pip", "Mabel", "Otto", "Juno", "Bruno"]
  expect kilopascals(tab, ".bar") == [13.0, 23.0, 32.0, 41.0, 51.0]
  tab.type(steady, "9")
  wait(2s)
  expect kilopascals(tab, ".fill") == [9.0]
  tab.key_down("s")
  wait(6s)
  expect kilopascals(tab, ".fill") == [60.0]
}

test "a diver that's too warm to sink has a bar that runs off the scale" {
  tab = open_bottle()
  tab.click("Warm the water")
  wait(6s)
  expect tab.texts(css(".unsinkable")) == ["Bruno"]
}
