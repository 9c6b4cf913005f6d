import test_tabs { BrowserTab, css, wait }
import ../browsing { open_bottle, steady }

with test_tabs

fn kilopascals_at(tab: BrowserTab, x: F64) -> F64 {
  track = tab.bounding_box(css(".track"))
  ((x - track.x) / track.width * 60.0).round()
}

fn pins(tab: BrowserTab) -> List<F64> {
  tab.bounding_boxes(css(".pin")).map(pin => kilopascals_at(tab, pin.x + pin.width / 2.0))
}

test "the gauge shows the squeeze, and a pin where each diver sinks" {
  tab = open_bottle()
  expect tab.texts(css(".pin")) == ["P", "M", "O", "J", "B"]
  expect pins(tab) == [13.0, 23.0, 32.0, 41.0, 51.0]
  tab.type(steady, "9")
  wait(2s)
  fill = tab.bounding_box(css(".fill"))
  expect kilopascals_at(tab, fill.x + fill.width) == 9.0
}

test "a diver that's too warm to sink has no pin" {
  tab = open_bottle()
  tab.click("Warm the water")
  wait(6s)
  expect tab.texts(css(".pin")) == ["P", "M", "O", "J"]
}
