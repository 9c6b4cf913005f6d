import test_tabs { BrowserTab, css, wait }
import ../browsing { diver_depths, open_on_phone, steady, text_of }

with test_tabs

fn scroll_to_middle(tab: BrowserTab, slider: Str) {
  tab.scroll_by(css("h1"), 0.0, tab.bounding_box(slider).y - 400.0)
}

// A finger's moves are measured from the slider, which goes with the page as that scrolls. So a
// swipe is one move. This returns whether it scrolled the page.
fn swipe(tab: BrowserTab, slider: Str, share: F64, by: (F64, F64)) -> Bool {
  box = tab.bounding_box(slider)
  (x, y) = (box.width * share, box.height / 2.0)
  tab.finger_down(slider, x, y)
  wait(400ms)
  tab.finger_move(slider, x + by.0, y + by.1)
  tab.finger_up()
  tab.bounding_box(slider).y != box.y
}

test "scrolling from the trim's slider leaves the trim alone" {
  set_time_limit(120s)
  tab = open_on_phone()
  scroll_to_middle(tab, "Trim the bubble")
  expect swipe(tab, "Trim the bubble", 0.8, (0.0, -120.0))
  expect tab.value("Trim the bubble") == "112"
  tab.reload()
  expect tab.value("Trim the bubble") == "112"
}

test "scrolling from the steady squeeze's slider sinks nobody, and a sideways drag still sets it" {
  set_time_limit(120s)
  tab = open_on_phone()
  scroll_to_middle(tab, steady)
  expect swipe(tab, steady, 0.8, (0.0, -120.0))
  wait(3s)
  expect text_of(tab, "#squeeze") == "0 kPa" and diver_depths(tab) == [0, 0, 0, 0, 0]

  expect not swipe(tab, steady, 0.03, (tab.bounding_box(steady).width, 0.0))
  wait(7s)
  expect text_of(tab, "#squeeze") == "60 kPa"
}
