import test_tabs { BrowserTab, becomes_true, css, wait }
import ./browsing {
  all_whereabouts, drawn_at, first_dive, hook, open_bottle, pass, refusal, squeeze_for, steady,
  text_of, whereabouts,
}
import ./pointing { click_at, drag, mouse_down, move_finger, move_mouse, release, touch }
import ./spots { Spot }

with test_tabs

test "dragging a diver along the top swaps it with another, and doesn't squeeze" {
  tab = open_bottle()
  drag(tab, spots.otto, spots.shifted(spots.pip, 5.0, 10.0))
  wait(1s)
  expect text_of(tab, "#label, #squeeze") == "Move over the inn | 0 kPa"
  release(tab)
  expect drawn_at(tab, "#diver-otto") == (0, 0) and drawn_at(tab, "#diver-pip") == (2, 0)
  expect text_of(tab, "#verdict b") == "Otto is floating." and tab.count(css(".outline")) == 0
}

test "dragging a diver under another hooks them together" {
  tab = open_bottle()
  drag(tab, spots.otto, spots.shifted(spots.bruno, 0.0, 90.0))
  expect text_of(tab, "#label") == "Hook under Bruno"
  release(tab)
  expect drawn_at(tab, "#diver-otto") == (4, 14)
  expect text_of(tab, ".name-tag") == "Pip | Mabel | Juno | Bruno +1"

  drag(tab, spots.pip, spots.water_over(:bakery))
  expect text_of(tab, "#label") == "Hook under Otto"
}

test "a diver that's dropped outside the bottle stays where it was" {
  tab = open_bottle()
  drag(tab, spots.otto, each(spots.right_of_bottle, spots.above_bottle))
  release(tab)
  expect drawn_at(tab, "#diver-otto") == (2, 0)
}

test "a diver can't be dropped in a lane whose team is down, though the key takes it past" {
  set_time_limit(120s)
  tab = first_dive()
  drag(tab, spots.juno, spots.top_of(:bakery))
  expect tab.count(css(".outline")) == 1 and tab.count(css(".lane")) == 0
  expect text_of(tab, "#label") == "Bruno needs warmth"
  release(tab)
  expect text_of(tab, "#verdict b, #over") == "Juno is floating. | Over the belfry"
  tab.press("d")
  expect text_of(tab, "#over") == "Over the park"
}

test "a drag outlasts a stop, and has no outline during it" {
  set_time_limit(120s)
  tab = first_dive()
  drag(tab, spots.otto, spots.top_of(:park))
  tab.press("p")
  expect tab.count(css(".outline")) == 0
  tab.press("p")
  expect tab.count(css(".outline, .lane")) == 2 and text_of(tab, "#label") == "Move over the park"
  tab.pointer_up()
  expect text_of(tab, "#verdict b, #over") == "Otto is floating. | Over the park"
  expect not tab.is_visible(refusal)
}

test "a diver that sinks during a drag slips out of it" {
  tab = open_bottle()
  tab.type(steady, "20")
  drag(tab, spots.pip, spots.top_of(:park))
  expect tab.count(css(".outline")) == 1
  wait(3s)
  expect tab.count(css(".outline")) == 0
  release(tab)
  expect drawn_at(tab, "#diver-pip").0 == 0
}

test "a second finger can't take over a drag, and an interrupted one moves nobody" {
  tab = open_bottle()
  touch(tab, spots.pip)
  move_finger(tab, spots.top_of(:park))
  touch(tab, spots.otto, finger: 2)
  tab.finger_up(finger: 2)
  expect text_of(tab, "#label") == "Move over the park"
  tab.cancel_touch()
  wait(1s)
  expect drawn_at(tab, "#diver-pip") == (0, 0) and tab.count(css(".outline")) == 0
}

// A steady squeeze holds every diver on the street.
fn all_down() -> BrowserTab {
  tab = open_bottle()
  tab.type(steady, "60")
  wait(12s)
  tab
}

test "two thumbs on sunken divers squeeze until the second has left" {
  set_time_limit(120s)
  tab = all_down()
  touch(tab, spots.sunken_pip, finger: 1)
  touch(tab, spots.sunken_bruno, finger: 2)
  tab.type(steady, "0")
  tab.finger_up(finger: 1)
  wait(2s)
  expect text_of(tab, "#squeeze") == "60 kPa"
}

type Holder = finger_at(Spot) | finger_on_button | key(Text)

fn Holder.press(self, tab: BrowserTab, finger: Int) {
  match self {
    :finger_at(spot) => touch(tab, spot, finger: finger)
    :finger_on_button => tab.finger_down("Hold to squeeze", 40.0, 20.0, finger: finger)
    :key(name) => tab.key_down(name)
  }
}

fn Holder.lift(self, tab: BrowserTab, finger: Int) {
  if self is :key(name) { tab.key_up(name) } else { tab.finger_up(finger: finger) }
}

fn is_held(tab: BrowserTab) -> Bool { tab.count(css(".squeeze.held")) == 1 }

test "whichever two things are holding the bottle, it's squeezed until both have let go" {
  set_time_limit(120s)

  // The fingers aren't paired with the button's keys, since a touch takes the focus from it.
  holders: List<Holder> = each(
    [
      :finger_at(spots.open_water),
      :finger_at(spots.sunken_pip),
      :finger_at(spots.sunken_bruno),
      :finger_at(spots.brunos_bell),
      :finger_on_button,
      :key("s"),
    ],
    [:key("space"), :key("enter"), :key("s")],
  )
  tab = all_down()
  tab.focus("Hold to squeeze")
  for first in holders {
    for second in holders.filter(other => other != first) {
      first.press(tab, 1)
      second.press(tab, 2)
      wait(600ms)
      first.lift(tab, 1)
      expect is_held(tab)
      second.lift(tab, 2)
      expect not is_held(tab)
    }
  }
}

test "a finger that's squeezing, wherever it is, leaves another free to drag or to tap" {
  set_time_limit(120s)
  tab = first_dive()
  touch(tab, each(spots.water_over(:bakery), spots.sunken_bruno, spots.brunos_bell), finger: 1)
  touch(tab, spots.ottos_lantern, finger: 2)
  tab.finger_up(finger: 2)
  touch(tab, spots.juno, finger: 2)
  move_finger(tab, spots.top_of(:park), finger: 2)
  tab.finger_up(finger: 2)
  expect whereabouts(tab, :lantern) == "Falling"
  expect text_of(tab, "#verdict b, #over") == "Juno is floating. | Over the park" and is_held(tab)
}

test "dragging an ornament carries its diver along, and tapping it lets it go" {
  set_time_limit(120s)
  tab = first_dive()
  drag(tab, spots.ottos_lantern, spots.hook_over(:inn))
  release(tab)
  expect drawn_at(tab, "#ornament-lantern") == (0, 14)
  drag(tab, spots.hook_over(:inn), spots.shifted(spots.hook_over(:inn), 3.0, 2.0))
  release(tab)
  wait(2s)
  expect text_of(tab, ".building.lit") == "inn"
}

test "an ornament that's dragged away and back isn't dropped" {
  set_time_limit(120s)
  tab = first_dive()
  drag(tab, spots.mabels_cat, spots.shifted(spots.mabels_cat, 45.0, 0.0))
  move_mouse(tab, spots.mabels_cat)
  release(tab)
  expect whereabouts(tab, :cat) == "On Mabel’s hook"
  expect text_of(tab, "#over") == "Over the post office"
}

test "a press that keeps still on a floating ornament is a tap, however long it lasts" {
  set_time_limit(120s)
  tab = first_dive()
  mouse_down(tab, spots.mabels_cat)
  wait(2s)
  expect text_of(tab, "#squeeze") == "0 kPa"
  tab.pointer_up()
  expect whereabouts(tab, :cat) == "Falling"
}

test "a quick swipe from a sunken ornament drops nothing, and is refused while the clock is stopped" {
  set_time_limit(120s)
  tab = first_dive()
  for is_stopped in [false, true] {
    if is_stopped { tab.press("p") }
    drag(tab, spots.brunos_bell, spots.shifted(spots.brunos_bell, 20.0, 0.0))
    tab.pointer_up()
    expect whereabouts(tab, :bell) == "On Bruno’s hook" and tab.is_visible(refusal) == is_stopped
  }
}

test "a squeeze that happens to land on a sunken ornament is still a squeeze, and drops nothing" {
  set_time_limit(120s)
  tab = first_dive()
  mouse_down(tab, spots.brunos_bell)
  wait(7s)
  expect text_of(tab, "#squeeze") == "60 kPa"
  release(tab)
  expect text_of(tab, "#squeeze, #verdict b") == "0 kPa | Bruno is stuck."
}

const rising_mabel = spots.over(:post_office, 290.0)
const rising_cat = spots.over(:post_office, 350.0)

// Pip is back at the top. Mabel is on her way with the cat, and has a few centimeters to go.
fn nearly_back() -> BrowserTab {
  tab = open_bottle()
  tab.type("Trim the bubble", "130")
  squeeze_for(tab, 15s)
  expect becomes_true(15s, () => drawn_at(tab, "#diver-mabel").1 <= 10)
  expect text_of(tab, "#verdict b") == "Pip is floating."
  tab
}

test "a squeeze that lands on a rising ornament doesn't drop it when its diver reaches the top" {
  set_time_limit(120s)
  tab = nearly_back()
  mouse_down(tab, rising_cat)
  wait(1s)
  expect text_of(tab, "#squeeze, #verdict b") == "10 kPa | Mabel is floating."
  tab.pointer_up()
  expect whereabouts(tab, :cat) == "On Mabel’s hook"
}

test "a press that has been squeezing the bottle moves, hooks and drops nothing" {
  set_time_limit(120s)
  tab = nearly_back()

  // It stays where it landed, or slides to Pip's place or under his hook.
  start = each(rising_mabel, rising_cat)
  drag(
    tab,
    start,
    each(start, spots.shifted(start, -60.0, -60.0), spots.shifted(start, -60.0, 30.0)),
  )
  wait(1s)
  expect text_of(tab, "#squeeze, #verdict b") == "10 kPa | Mabel is floating."
  release(tab)
  expect drawn_at(tab, "#diver-mabel").0 == 1 and drawn_at(tab, "#diver-pip").0 == 0
  expect whereabouts(tab, :cat) == "On Mabel’s hook"
}

test "tapping a diver only chooses it, and tapping its ornament drops that even on the bottom" {
  set_time_limit(120s)
  tab = first_dive()
  mouse_down(tab, spots.sunken_bruno)
  release(tab)
  expect text_of(tab, "#verdict b") == "Bruno is stuck."
  mouse_down(tab, spots.brunos_bell)
  release(tab)
  expect text_of(tab, "#verdict b") == "Bruno is rising."
  expect whereabouts(tab, :bell) == "By the bakery"
}

test "on a crowded street, a click on the loose horse drops nothing, and one on the bell drops that" {
  set_time_limit(120s)
  tab = first_dive()
  tab.resize(1366, 768)
  tab.click("Mabel")
  for _ in 0..3 { tab.press("d") }
  tab.type(steady, "20")
  wait(10s)

  // The middles of the bell, the cat and the horse are at 400, 445 and 475.
  on_horse = (472.0, 762.0)
  on_bells_rim = (418.5, 783.0)
  places = all_whereabouts(tab)
  click_at(tab, on_horse)
  wait(2s)
  expect all_whereabouts(tab) == places
  click_at(tab, on_bells_rim)
  wait(2s)
  expect whereabouts(tab, :bell) == "By the bakery"
  expect whereabouts(tab, :cat) == "On Mabel’s hook"
  expect text_of(tab, "#home-count") == "0 of 5 home"
}

test "a tap doesn't drop an ornament that came onto the hook while the finger was down" {
  set_time_limit(120s)
  tab = first_dive()
  touch(tab, spots.mabels_cat)
  tab.press("x")
  if each(true, false) { pass(tab, "Otto", "Mabel") } else { hook(tab, "Otto", "Mabel") }
  held = whereabouts(tab, :lantern)
  tab.finger_up()
  expect held.starts_with("On ") and whereabouts(tab, :lantern) == held
}

test "only the main button chooses a diver" {
  tab = open_bottle()
  tab.right_click(css("#diver-otto"))
  expect text_of(tab, "#verdict b") == "Pip is floating."
  mouse_down(tab, spots.otto)
  expect text_of(tab, "#verdict b") == "Otto is floating."
}

test "while the clock is stopped a tap chooses a diver, and any other press is refused" {
  set_time_limit(120s)
  tab = first_dive()
  before = tab.stored(:local, "bottle")
  tab.press("p")
  for (spot, verdict) in [
    (spots.sunken_bruno, "Bruno is stuck."),
    (spots.otto, "Otto is floating."),
  ] {
    click_at(tab, spot)
    expect text_of(tab, "#verdict b") == verdict and not tab.is_visible(refusal)
  }

  // The first three keep still, and the last is a drag.
  for (from, to) in [
    (spots.open_water, spots.open_water),
    (spots.sunken_bruno, spots.sunken_bruno),
    (spots.ottos_lantern, spots.ottos_lantern),
    (spots.otto, spots.top_of(:park)),
  ] {
    drag(tab, from, to)
    wait(600ms)
    expect tab.count(css(".outline")) == 0 and not is_held(tab)
    tab.pointer_up()
    expect tab.is_visible(refusal)

    // It does nothing either if the clock starts or stops halfway through it.
    drag(tab, from, to)
    tab.press("p")
    tab.pointer_up()
    drag(tab, from, to)
    tab.press("p")
    tab.pointer_up()
    tab.press("p")
    wait(400ms)
    expect tab.stored(:local, "bottle") == before
    tab.press("p")
  }
}

test "if the clock stops during a press, a tap on an ornament or a drag is refused, but no squeeze" {
  set_time_limit(120s)
  tab = first_dive()
  for (from, to, time, is_refused) in [
    (spots.ottos_lantern, spots.ottos_lantern, 0s, true),
    (spots.brunos_bell, spots.brunos_bell, 0s, true),
    (spots.otto, spots.top_of(:park), 0s, true),
    (spots.otto, spots.otto, 0s, false),
    (spots.open_water, spots.open_water, 0s, false),
    (spots.brunos_bell, spots.brunos_bell, 600ms, false),
    (spots.brunos_bell, spots.open_water, 600ms, false),
  ] {
    drag(tab, from, to)
    tab.press("p")
    wait(time)
    tab.pointer_up()
    expect tab.is_visible(refusal) == is_refused
    tab.press("p")
    expect becomes_true(2s, () => not tab.is_visible(refusal))
  }
}

test "a press on a name chooses that diver, even one that's down, and doesn't squeeze" {
  set_time_limit(120s)
  tab = first_dive()
  for name in ["Bruno", "Otto"] {
    tab.hover(css(".name-tag", text: name))
    tab.pointer_down()
    expect text_of(tab, "#verdict b").starts_with(name) and not is_held(tab)
    tab.pointer_up()
  }

  // The park's lane is empty, so there's no name over it.
  mouse_down(tab, spots.name_over(:park))
  expect is_held(tab)
  tab.pointer_up()

  tab.press("p")
  tab.tap(css(".name-tag", text: "Juno"))
  expect text_of(tab, "#verdict b") == "Juno is floating." and not tab.is_visible(refusal)
}
