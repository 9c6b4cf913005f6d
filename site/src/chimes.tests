import test_tabs { BrowserTab, wait }
import ./browsing {
  diver_depths, first_dive, flooding, lantern_over_inn, open_bottle, perform, steady, text_of,
}

with test_tabs, Speaker = Silence {}

type Silence {}

Silence is Speaker {
  fn play(self, _notes: [Int]) {}
}

fn heard() -> List<Int> { Speaker.play.calls.flat_map(call => call.args.notes) }

test "a diver is heard leaving, but only while the chimes are on" {
  tab = open_bottle()
  tab.type(steady, "13")
  wait(3s)
  expect heard() == []

  tab.click("Chimes")
  tab.type(steady, "23")
  wait(2s)
  expect heard() == [784, 1047, 392]

  tab.click("Chimes")
  tab.type(steady, "60")
  wait(9s)
  expect heard() == [784, 1047, 392]
}

const home_chord: List<Int> = [523, 659, 784, 1047]

fn chords_heard() -> Int {
  Speaker.play.calls.count(call => call.args.notes.ends_with(home_chord))
}

// Otto is over the inn with its lantern, and has just begun to be squeezed.
fn carrying_the_lantern_down() -> BrowserTab {
  tab = lantern_over_inn()
  tab.click("Chimes")
  tab.type(steady, "60")
  tab
}

test "an ornament that's set down on its own doorstep is greeted with the chord" {
  tab = carrying_the_lantern_down()
  wait(8s)
  tab.click("Let go of the lantern")
  wait(1s)
  expect text_of(tab, ".building.lit") == "inn" and chords_heard() == 1
}

test "a homecoming plays one chord, from whatever height it's let go, and a flood plays nothing" {
  set_time_limit(120s)
  tab = carrying_the_lantern_down()
  wait(each(0s, 3s, 4s, 5s, 8s))
  tab.press("x")
  wait(9s)
  expect text_of(tab, ".building.lit") == "inn" and chords_heard() == 1

  so_far = heard()
  perform(tab, flooding)
  wait(1s)
  expect heard() == so_far
}

test "the past is silent, and so is coming back from it" {
  tab = first_dive()
  tab.click("Chimes")
  tab.click("Stop the clock")
  tab.click("Play it again")
  wait(30s)
  tab.type("Look back", "150")
  wait(1s)
  tab.click("Carry on")
  wait(1s)
  expect heard() == [784, 1047]
}

test "a short dive is played again in silence from its first turning point" {
  tab = open_bottle()
  wait(1s)
  tab.type(steady, "20")
  wait(3s)
  tab.type(steady, "0")
  wait(8s)
  for control in ["Stop the clock", "Chimes", "Previous"] { tab.click(control) }
  expect text_of(tab, "#story").starts_with("2 of 2 Pip turns round and rises at 8.8 kPa")
  tab.click("Previous")
  expect text_of(tab, "#story").starts_with("1 of 2 Pip leaves the top at 12.2 kPa")

  tab.click("Play it again")
  wait(2s)
  expect diver_depths(tab)[0] > 20
  wait(8s)
  expect diver_depths(tab)[0] == 0 and text_of(tab, "#when") == "Now"
  expect tab.is_visible("Carry on") and heard() == [784, 1047]
}
