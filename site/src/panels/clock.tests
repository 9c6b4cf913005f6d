import test_tabs { BrowserTab, css, role, wait }
import ../browsing {
  Input, all_whereabouts, canceled, chosen, diver_depths, drawn_at, first_dive, flooding, hook,
  inn_lit, open_bottle, pass, perform, refusal, starting_over, steady, text_of, unhook_otto_at,
  whereabouts,
}
import ../pointing { click_at, drag }
import ../spots

with test_tabs

test "slow motion runs the squeeze, the dive and the hovering clock at a quarter of their speed" {
  tab = open_bottle()
  wait(1s)
  tab.click(role(:tab, "Hover like a fish"))
  tab.click("Slow motion")
  tab.type(steady, "20")
  wait(4s)
  expect text_of(tab, "#squeeze, #verdict b") == "10 kPa | Pip is floating."
  wait(8s)
  expect text_of(tab, "#squeeze, #depth, #verdict b, #hover-clock")
    == "20 kPa | Air at 26 cm | Pip is sinking. | 1 of 15 seconds"
}

test "slow motion keeps the same time at any frame rate, until it's turned off" {
  tab = open_bottle()
  tab.set_frame_rate(each(4, 30, 144))
  wait(1s)
  tab.click("Slow motion")
  tab.click("Warm the water")

  // The water warms by 8 degrees a second.
  wait(2250ms)
  expect text_of(tab, "#temperature") == "24 °C"
  tab.click("Slow motion")
  wait(1s)
  expect text_of(tab, "#temperature") == "32 °C"
}

test "a stopped bottle keeps still, and carries on with the same steady squeeze and warmer" {
  tab = open_bottle()
  wait(1s)
  tab.type(steady, "60")
  tab.click("Warm the water")
  wait(1s)
  tab.press("p")
  wait(1m)
  expect text_of(tab, "#label, #squeeze, #temperature") == "The clock is stopped | 10 kPa | 28 °C"
  tab.press("p")
  wait(1s)
  expect text_of(tab, "#squeeze, #temperature") == "20 kPa | 36 °C"
}

test "a hold lasts through a stop, and one that has ended eases off only afterward" {
  tab = open_bottle()
  wait(1s)
  tab.key_down("s")
  wait(1s)
  tab.click("Stop the clock")
  tab.click("Carry on")
  wait(4s)
  tab.click("Stop the clock")
  tab.key_up("s")
  wait(5s)
  expect text_of(tab, "#squeeze") == "50 kPa" and not tab.is_visible(refusal)
  tab.click("Carry on")
  wait(1s)
  expect text_of(tab, "#squeeze") == "10 kPa"
}

test "a key that has held the button since before the stop isn't refused as it repeats" {
  tab = open_bottle()
  tab.focus("Hold to squeeze")
  tab.key_down("enter")
  tab.press("p")
  tab.key_repeat("enter")
  expect tab.is_visible("Carry on") and not tab.is_visible(refusal)
}

test "whatever is tried while the clock is stopped says why, and does nothing then or later" {
  set_time_limit(120s)
  tab = first_dive()
  hook(tab, "Otto", "Pip")
  wait(10s)
  before = (tab.stored(:local, "bottle"), tab.value("Trim the bubble"))
  for attempt in [
    Input.slide(steady, "30"),
    :slide("Trim the bubble", "150"),
    :click("Warm the water"),
    :click("Move left"),
    :click("Move right"),
    :click("Hook under…"),
    :click("Unhook Otto"),
    :click("Let go of the lantern"),
    :click("Pass it to…"),
    :enter_on("Hold to squeeze"),
    :keys("s"),
    :keys("w"),
    :keys("a"),
    :keys("d"),
    :keys("x"),
  ] {
    tab.click("Stop the clock")
    perform(tab, [attempt])
    expect tab.is_visible(refusal) and tab.value(steady) == "0"
    tab.click("Carry on")
    wait(1s)
    expect not tab.is_visible(refusal)
    expect (tab.stored(:local, "bottle"), tab.value("Trim the bubble")) == before
  }
}

test "many tries get one notice, whose button starts the clock" {
  tab = open_bottle()
  tab.press("p")
  for key in ["w", "x", "d"] { tab.press(key) }
  expect tab.count(css(".toast")) == 1
  tab.click("Start it")
  expect tab.is_visible("Stop the clock")
}

test "any diver's card can be read while the clock is stopped, and the picture agrees with it" {
  tab = open_bottle()
  wait(1s)
  tab.type(steady, "20")
  wait(3s)
  tab.click("Stop the clock")
  expect text_of(tab, "#depth") == "Air at 26 cm" and diver_depths(tab) == [26, 0, 0, 0, 0]
  tab.click("Bruno")
  expect text_of(tab, "#verdict b") == "Bruno is floating."
  tab.press("e")
  expect text_of(tab, "#verdict b") == "Pip is sinking." and not tab.is_visible(refusal)
}

fn slide_to_start(tab: BrowserTab) { tab.type("Look back", "0") }

test "a stopped dive outlasts a minute of meddling, and carries on from the present" {
  set_time_limit(120s)
  tab = open_bottle()
  wait(1s)
  tab.type(steady, "20")
  wait(3s)
  tab.click("Stop the clock")
  wait(1m)
  click_at(tab, spots.open_water)
  drag(tab, spots.bruno, spots.top_of(:park))
  tab.pointer_up()
  tab.press("w")
  tab.type(steady, "50")
  wait(2s)
  expect diver_depths(tab)[0] == 26 and drawn_at(tab, "#diver-bruno") == (4, 0)
  expect text_of(tab, "#temperature, #over, #found-count")
    == "20 °C | Over the bakery | 0 of 9 discovered"
  expect tab.value(steady) == "20"

  slide_to_start(tab)
  expect diver_depths(tab)[0] == 0
  expect text_of(tab, "#label, #when, #squeeze")
    == "The past: 3.0 seconds back | 3.0 seconds back | 0 kPa"
  tab.click("Carry on")
  expect diver_depths(tab)[0] == 26
  wait(4s)
  expect diver_depths(tab) == [86, 0, 0, 0, 0]
}

test "the past shows the old avenue but not the old guide, and a reload comes back to the present" {
  tab = inn_lit()
  tab.click("Stop the clock")
  expect text_of(tab, ".building.lit, #when, #home-count") == "inn | Now | 1 of 5 home"
  slide_to_start(tab)
  wait(1s)
  expect text_of(tab, ".building.lit, #over, #found-count, #home-count")
    == "Over the town hall | 4 of 9 discovered | 0 of 5 home"
  expect whereabouts(tab, :lantern) == "By the town hall"

  tab.click("Slow motion")
  tab.reload()
  wait(1s)
  expect text_of(tab, ".building.lit, #home-count") == "inn | 1 of 5 home"
  expect tab.attribute("Slow motion", "aria-pressed") == "false"
  tab.click("Stop the clock")
  expect tab.is_visible("There’s nothing to look back on yet.") and not tab.is_visible("Look back")
}

test "a flood or a fresh start empties the past and runs the clock, unless it's canceled" {
  inputs = each(flooding, starting_over)
  tab = first_dive()
  tab.click("Slow motion")
  tab.click("Stop the clock")
  tab.type("Look back", "102")
  moment = (text_of(tab, "#when, #squeeze"), diver_depths(tab))
  expect moment.0.ends_with("seconds back | 40 kPa")
  perform(tab, canceled(inputs))
  wait(1s)
  expect (text_of(tab, "#when, #squeeze"), diver_depths(tab)) == moment

  perform(tab, inputs)
  wait(1s)
  expect tab.attribute("Slow motion", "aria-pressed") == "false"
  tab.click("Stop the clock")
  expect tab.is_visible("There’s nothing to look back on yet.")
}

test "a replay runs from the chosen moment at either speed, and stays stopped at the present" {
  tab = open_bottle()
  wait(1s)
  tab.type(steady, "60")
  wait(5s)
  tab.click("Stop the clock")
  present = diver_depths(tab)

  // At five frames a second, the snapshots are 40 ms apart at most, so this is 1.08 seconds in.
  tab.type("Look back", "27")
  tab.click("Play it again")
  wait(1s)
  expect text_of(tab, "#when, #squeeze") == "3.0 seconds back | 20 kPa"
  tab.click("Slow motion")
  wait(4s)
  expect text_of(tab, "#when, #squeeze") == "2.0 seconds back | 30 kPa"
  expect 20 < diver_depths(tab)[0] < 30

  tab.click("Pause")
  wait(4s)
  expect text_of(tab, "#when") == "2.0 seconds back"
  tab.click("Play it again")
  wait(20s)
  expect text_of(tab, "#label, #when, #squeeze") == "The clock is stopped | Now | 50 kPa"
  expect diver_depths(tab) == present

  // From the present, it goes back to the start. Sliding ends it.
  tab.click("Play it again")
  wait(4s)
  expect text_of(tab, "#squeeze") == "10 kPa"
  slide_to_start(tab)
  wait(4s)
  expect text_of(tab, "#squeeze") == "0 kPa"
}

test "a replay isn't saved, discovers nothing and doesn't run the hovering clock" {
  set_time_limit(120s)
  tab = first_dive()
  tab.click(role(:tab, "Hover like a fish"))
  tab.click("Stop the clock")

  // Once another tab has forgotten the discoveries, only those that the present shows come back.
  tab.store(:local, "logbook", none)
  wait(1s)
  saved = (tab.stored(:local, "bottle"), tab.stored(:local, "logbook"))
  tab.click("Play it again")
  always(
    () => text_of(tab, "#found-count, #hover-clock") == "2 of 9 discovered | 0 of 15 seconds"
      and (tab.stored(:local, "bottle"), tab.stored(:local, "logbook")) == saved,
    () => wait(30s),
  )
  expect text_of(tab, "#when") == "Now"
}

fn story(tab: BrowserTab) -> Text { text_of(tab, "#story span") }

test "five minutes after the first dive, its thirteen turning points can be visited both ways" {
  set_time_limit(120s)
  tab = first_dive()
  wait(5m)
  tab.click("Bruno")
  tab.click("Stop the clock")
  expect tab.count(css(".mark")) == 13 and tab.is_disabled("Next")

  slide_to_start(tab)
  expect tab.is_disabled("Previous")
  tab.click("Next")
  expect story(tab)
    == "Pip leaves the top at 12.2 kPa, because the squeeze shrank his bubble. Now he pushes aside 1,499 mg of water, less than his load of 1,500 mg."
  expect text_of(tab, "#story small, #load, #displaced") == "1 of 13 | 1,500 mg | 1,499 mg"
  expect all_whereabouts(tab).all(place => place.starts_with("By the"))

  // Mabel and Otto leave the bottom in the same step.
  expected = [
    "Pip leaves the top at 12.2 kPa",
    "Mabel leaves the top at 22.4 kPa",
    "Otto leaves the top at 31.6 kPa",
    "Juno leaves the top at 40.6 kPa",
    "Bruno leaves the top at 50.8 kPa",
    "Mabel catches the cat",
    "Otto catches the lantern",
    "Juno catches the postbox",
    "Bruno catches the bell",
    "Mabel leaves the bottom at 4.8 kPa",
    "Otto leaves the bottom at 4.8 kPa",
    "Juno leaves the bottom at 4.0 kPa",
    "Pip leaves the bottom at 3.2 kPa",
  ]
  for i, opening in expected {
    if i > 0 { tab.click("Next") }
    expect story(tab).cut(',').0 == opening and chosen(tab) == opening.cut(' ').0
    if opening.cut_text(" at ").1 is some(figure) {
      expect text_of(tab, "#squeeze") == figure
    } else {
      expect not text_of(tab, "#squeeze").has('.')
    }
  }

  expect tab.is_disabled("Next")
  for opening in expected[..12].reversed() {
    tab.click("Previous")
    expect story(tab).cut(',').0 == opening
  }

  expect tab.is_disabled("Previous")
}

test "both of a phone's readings give the sentence's squeeze, for just as long as that shows" {
  set_time_limit(120s)
  readings = "#squeeze, .glance dl > :last-child dd"
  tab = first_dive()
  tab.resize(390, 800)
  tab.click("Stop the clock")
  slide_to_start(tab)
  for _ in 0..4 { tab.click("Next") }
  tab.click("Otto")
  expect story(tab).starts_with("Juno leaves the top at 40.6 kPa,")
  expect text_of(tab, readings) == "40.6 kPa | 40.6 kPa"

  // A replay ends the visit, at the same moment.
  tab.click("Play it again")
  tab.click("Pause")
  expect story(tab) == "" and text_of(tab, readings) == "40 kPa | 40 kPa"

  tab.click("Next")
  expect text_of(tab, readings) == "40.6 kPa | 40.6 kPa"
  tab.click("Carry on")
  expect text_of(tab, readings) == "0 kPa | 0 kPa"
}

test "a squeeze too short to sink anybody can be played again, but has no turning point to visit" {
  tab = open_bottle()
  tab.key_down("s")
  wait(1s)
  expect text_of(tab, "#label") == "Keep holding…"
  tab.key_up("s")
  wait(2s)
  expect text_of(tab, "#label") == "Press and hold to squeeze"
  tab.click("Stop the clock")
  expect text_of(tab, "#story") == "There are no turning points to visit."
  expect tab.is_disabled("Previous") and tab.is_disabled("Next") and tab.is_enabled("Play it again")
}

test "when Pip is trimmed down under a steady squeeze, the turning point blames the trimming" {
  tab = open_bottle()
  tab.type(steady, "8")
  wait(2s)
  tab.type("Trim the bubble", "105")
  wait(1s)
  tab.click("Stop the clock")
  tab.click("Previous")
  expect text_of(tab, "#story")
    == "1 of 1 Pip leaves the top, because trimming took away some of his air. Now he pushes aside 1,475 mg of water, less than his load of 1,500 mg."
  expect text_of(tab, "#squeeze") == "8 kPa"
}

test "when two divers who only just float are hooked, the turning point blames the hooking" {
  tab = open_bottle()
  tab.click(role(:tab, "Mabel"))
  tab.type("Trim the bubble", "112")
  tab.type(steady, "12")
  wait(3s)
  expect text_of(tab, "#verdict b") == "Mabel is floating."
  hook(tab, "Mabel", "Pip")
  wait(1s)
  tab.click("Stop the clock")
  tab.click("Previous")
  expect text_of(tab, "#story")
    == "1 of 1 Pip and Mabel leave the top, because hooking took a bubble deeper, where it shrank. Together they push aside 3,488 mg of water, less than their load of 3,500 mg."
}

test "a landing at home is a turning point, which chooses nobody" {
  tab = inn_lit()
  tab.click("Juno")
  tab.click("Stop the clock")
  tab.click("Previous")
  expect text_of(tab, "#story")
    == "14 of 14 The lantern lands at home, and the inn lights up. It was let go, and it has no bubble to hold it up."
  expect chosen(tab) == "Juno" and text_of(tab, ".building.lit") == "inn"
}

test "when Bruno is warmed home, the last turning point says that warmth did it" {
  tab = first_dive()
  tab.click("Warm the water")
  wait(15s)
  tab.click("Stop the clock")
  tab.click("Previous")
  expect story(tab)
    == "Bruno leaves the bottom, because warmth swelled his bubble. Now he pushes aside 4,451 mg of water, more than his load of 4,450 mg."
  expect text_of(tab, "#squeeze, #load, #displaced") == "0 kPa | 4,450 mg | 4,451 mg"
}

test "when Pip is passed the postbox, the turning point says that its weight sank him" {
  tab = first_dive()
  pass(tab, "Juno", "Pip")
  wait(5s)
  tab.click("Stop the clock")
  tab.click("Previous")
  expect text_of(tab, "#story")
    == "14 of 14 Pip leaves the top, because a friend’s ornament was added to his load. Now he pushes aside 1,607 mg of water, less than his load of 1,950 mg."
  expect whereabouts(tab, :postbox) == "On Pip’s hook"
  tab.click("Previous")
  expect whereabouts(tab, :postbox) == "On Juno’s hook"
}

fn all_stories(tab: BrowserTab) -> List<Text> {
  tab.click("Stop the clock")
  slide_to_start(tab)
  var stories = List<Text>()
  while tab.is_enabled("Next") {
    tab.click("Next")
    stories.push(story(tab))
  }

  stories
}

test "a freed diver who has been hovering isn't said to leave the top" {
  tab = unhook_otto_at("30")
  wait(5s)
  expect text_of(tab, "#depth, #verdict b") == "Air at 14 cm | Otto is hovering."
  tab.type(steady, "31")
  wait(1s)
  expect text_of(tab, "#verdict b") == "Otto is sinking."
  expect all_stories(tab).map(told => told.cut(',').0.cut_text(" at ").0)
    == ["Pip leaves the top", "Mabel leaves the top", "Mabel catches the cat"]
}

test "a diver who sinks as soon as it's unhooked does leave the top" {
  tab = unhook_otto_at("31")
  wait(1s)
  stories = all_stories(tab)
  expect stories.size == 4
  expect stories[3].starts_with("Otto leaves the top, because unhooking took away a friend’s help.")
}

test "the past can be reached by keys alone" {
  set_time_limit(120s)
  tab = open_bottle()
  wait(1s)
  tab.type(steady, "60")
  wait(2s)
  tab.press("p")
  tab.focus("Slow motion")
  tab.press("tab")
  expect tab.is_focused("Look back")
  tab.press("left")
  expect text_of(tab, "#when, #squeeze") == "0.1 seconds back | 19 kPa"
  tab.press("home")
  expect text_of(tab, "#when, #squeeze") == "2.0 seconds back | 0 kPa"

  // Previous is disabled, so two tabs reach Next.
  for key in ["tab", "tab", "enter"] { tab.press(key) }
  expect story(tab).starts_with("Pip leaves the top")
  tab.press("p")
  expect text_of(tab, "#squeeze") == "20 kPa" and tab.is_visible("Stop the clock")
}

test "a finger can drag the slider, which reaches back a minute and no further" {
  set_time_limit(120s)
  tab = open_bottle()
  tab.resize(390, 800)

  // The water is changing for 67 of these 80 seconds.
  for _ in 0..16 {
    tab.press("w")
    wait(5s)
  }

  tab.tap("Stop the clock")
  width = tab.bounding_box(css("#moment")).width
  tab.finger_down(css("#moment"), width - 8.0, 20.0)
  tab.finger_move(css("#moment"), width / 2.0, 20.0)
  tab.finger_move(css("#moment"), 1.0, 20.0)
  tab.finger_up()
  expect text_of(tab, "#when") == "60.0 seconds back"
}
