import test_tabs { BrowserTab, css, wait }
import ../browsing { diver_depths, open_on_phone, refusal, steady, text_of }

with test_tabs

fn scroll_to_middle(tab: BrowserTab, slider: Str) {
  tab.hover(css("h1"))
  tab.scroll_by(css("h1"), 0.0, tab.bounding_box(slider).y - 400.0)
}

// A finger's moves are measured from the slider, which goes with the page as that scrolls. So a
// swipe is one move. This returns whether it scrolled the page.
fn swipe(tab: BrowserTab, slider: Str, share: F64, by: (F64, F64)) -> Bool {
  box = tab.bounding_box(slider)
  (x, y) = (box.width * share, box.height / 2.0)
  tab.finger_down(slider, x, y)
  wait(400ms)
  tab.finger_move(slider, x + by.0, y + by.1)
  tab.finger_up()
  tab.bounding_box(slider).y != box.y
}

test "scrolling from the trim's slider leaves the trim alone" {
  set_time_limit(120s)
  tab = open_on_phone()
  scroll_to_middle(tab, "Trim the bubble")
  expect swipe(tab, "Trim the bubble", 0.8, (0.0, -120.0))
  expect tab.value("Trim the bubble") == "112"
  tab.reload()
  expect tab.value("Trim the bubble") == "112"
}

test "scrolling from the steady squeeze's slider sinks nobody, and a sideways drag still sets it" {
  set_time_limit(120s)
  tab = open_on_phone()
  scroll_to_middle(tab, steady)
  expect swipe(tab, steady, 0.8, (0.0, -120.0))
  wait(3s)
  expect text_of(tab, "#squeeze") == "0 kPa" and diver_depths(tab) == [0, 0, 0, 0, 0]

  expect not swipe(tab, steady, 0.03, (tab.bounding_box(steady).width, 0.0))
  wait(7s)
  expect text_of(tab, "#squeeze") == "60 kPa"
}

const sliders: List<Text> = ["Trim the bubble", steady, "Look back"]

// A slider that's added to the page has to be added to the list, and so is tried like the rest.
fn stopped_on_phone() -> BrowserTab {
  tab = open_on_phone()
  tab.type(steady, "10")
  wait(2s)
  tab.click("Stop the clock")
  expect tab.count(css("input[type=range]")) == sliders.size
  tab
}

test "no swipe that scrolls the page changes a slider or the bottle, or is refused" {
  set_time_limit(120s)
  slider = sliders[each(0..sliders.size)]
  tab = stopped_on_phone()
  for is_stopped in [true, false] {
    if not is_stopped and slider == "Look back" { break }
    if not is_stopped { tab.click("Carry on") }
    before = (tab.value(slider), tab.stored(:local, "bottle"))

    // Some begin on the knob, and the last two go as far sideways as a scroll can.
    for (share, by) in [
      (0.19, (0.0, -120.0)),
      (0.97, (-30.0, -200.0)),
      (0.6, (10.0, 40.0)),
      (0.4, (100.0, -101.0)),
      (0.8, (-100.0, 101.0)),
    ] {
      scroll_to_middle(tab, slider)
      expect swipe(tab, slider, share, by) and not tab.is_visible(refusal)
      expect (tab.value(slider), tab.stored(:local, "bottle")) == before
    }
  }
}

test "after a scroll, a tap or a sideways drag sets any slider just as the mouse does, as do keys" {
  set_time_limit(120s)
  slider = sliders[each(0..sliders.size)]
  tab = stopped_on_phone()
  if slider != "Look back" { tab.click("Carry on") }

  // Pip would sink, and so be out of reach, if he were trimmed down under a squeeze.
  if slider == "Trim the bubble" { tab.type(steady, "0") }
  wait(1s)
  box = tab.bounding_box(slider)
  for (share, by) in [(0.8, (0.0, 0.0)), (0.2, (100.0, -40.0)), (0.9, (-60.0, 5.0))] {
    scroll_to_middle(tab, slider)
    expect swipe(tab, slider, 0.5, (0.0, -120.0))
    tab.press_in(slider, "home")
    least = tab.value(slider)
    expect least == tab.attribute(slider, "min")

    tab.point_at(slider, box.width * share + by.0, box.height / 2.0)
    tab.pointer_down()
    tab.pointer_up()
    by_mouse = tab.value(slider)
    tab.press_in(slider, "home")
    expect not swipe(tab, slider, share, by)
    expect tab.value(slider) == by_mouse and by_mouse != least
  }
}

test "a slider follows a sideways drag before the finger lifts" {
  set_time_limit(120s)
  tab = open_on_phone()
  tab.finger_down(steady, 10.0, 18.0)
  tab.finger_move(steady, tab.bounding_box(steady).width, 18.0)
  wait(2s)
  expect text_of(tab, "#squeeze") == "20 kPa" and tab.value(steady) == "60"
}

test "a second finger can tap a slider while the first is squeezing" {
  set_time_limit(120s)
  tab = open_on_phone()
  tab.finger_down("Hold to squeeze", 40.0, 20.0)
  tab.finger_down(steady, tab.bounding_box(steady).width / 2.0, 18.0, finger: 2)
  tab.finger_up(finger: 2)
  expect tab.value(steady) == "30"
}
