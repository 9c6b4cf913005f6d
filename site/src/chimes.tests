import test_tabs { BrowserTab, wait }
import ./browsing { first_dive, open_bottle, steady, text_of }

with test_tabs, Speaker = Silence {}

type Silence {}

Silence is Speaker {
  fn play(self, _notes: [Int]) {}
}

fn heard() -> List<Int> { Speaker.play.calls.flat_map(call => call.args.notes) }

test "a diver is heard leaving, but only while the chimes are on" {
  tab = open_bottle()
  tab.type(steady, "13")
  wait(3s)
  expect heard() == []

  tab.click("Chimes")
  tab.type(steady, "23")
  wait(2s)
  expect heard() == [784, 1047, 392]

  tab.click("Chimes")
  tab.type(steady, "60")
  wait(9s)
  expect heard() == [784, 1047, 392]
}

const home_chord: List<Int> = [523, 659, 784, 1047]

fn chords_heard() -> Int {
  Speaker.play.calls.count(call => call.args.notes.ends_with(home_chord))
}

// Otto is over the inn with its lantern, and has just begun to be squeezed.
fn carrying_the_lantern_down() -> BrowserTab {
  tab = first_dive()
  for control in ["Chimes", "Otto", "Move left", "Move left"] { tab.click(control) }
  tab.type(steady, "60")
  tab
}

test "an ornament that's set down on its own doorstep is greeted with the chord" {
  tab = carrying_the_lantern_down()
  wait(8s)
  tab.click("Let go of the lantern")
  wait(1s)
  expect text_of(tab, ".building.lit") == "inn" and chords_heard() == 1
}

test "a homecoming plays one chord, from whatever height it's let go, and a flood plays nothing" {
  set_time_limit(120s)
  tab = carrying_the_lantern_down()
  wait(each(0s, 3s, 4s, 5s, 8s))
  tab.press("x")
  wait(9s)
  expect text_of(tab, ".building.lit") == "inn" and chords_heard() == 1

  so_far = heard()
  tab.click("Flood it again")
  tab.click("Flood it")
  wait(1s)
  expect heard() == so_far
}

test "the past is silent, and so is coming back from it" {
  tab = first_dive()
  tab.click("Chimes")
  tab.click("Stop the clock")
  tab.click("Play it again")
  wait(30s)
  tab.type("Look back", "150")
  wait(1s)
  tab.click("Carry on")
  wait(1s)
  expect heard() == [784, 1047]
}
