import json
import random
import test_tabs { BrowserTab, css, open_tab, role, wait }
import ./browsing {
  Input, all_whereabouts, canceled, first_dive, flooding, hook, inn_lit, open_bottle, perform,
  refusal, starting_over, steady, text_of,
}
import ./pointing { click_at, mouse_down }
import ./rules/bottle { Bottle }
import ./rules/diver { Name }
import ./spots

with test_tabs

test "a building that has been lit is still lit after a reload" {
  tab = inn_lit()
  tab.reload()
  expect text_of(tab, ".building.lit, #home-count") == "inn | 1 of 5 home"
}

// Where each ornament and diver is, who's hooked to whom, and how each is trimmed.
fn all_that_was_made(tab: BrowserTab) -> List<Text> {
  var facts = all_whereabouts(tab)
  for name in Name.all {
    tab.click(role(:tab, name.label))
    facts += [text_of(tab, "#depth, #verdict b, #over"), tab.value("Trim the bubble")]
  }

  facts
}

test "whatever has been done to the bottle is still there after a reload, and on the next visit" {
  set_time_limit(120s)
  var tab = open_bottle()
  changes: List<List<Input>> = [
    [:slide(steady, "60"), :wait(15s), :slide(steady, "0"), :wait(12s)],
    [:slide("Trim the bubble", "150")],
    [:click("Move right")],
    [:click("Hook under…"), :click(role(:menuitem, "Pip"))],
    [:click("Unhook Otto")],
    [:click("Let go of the lantern")],
    flooding,
  ]
  for inputs in changes {
    before = all_that_was_made(tab)
    tab.click(role(:tab, "Otto"))
    perform(tab, inputs)
    wait(3s)
    made = all_that_was_made(tab)
    expect made != before

    tab.reload()
    expect all_that_was_made(tab) == made
    tab.close()
    tab = open_bottle()
    expect all_that_was_made(tab) == made
  }
}

test "a saved bottle that breaks a rule is set aside for a fresh one" {
  tab = open_bottle()
  tab.click("Move right")
  text = tab.stored(:local, "bottle") else panic("nothing was saved")
  (sound, damaged) = each(
    (`"cat"`, `"bell"`),
    (`"otto"`, `"juno"`),
    (`"trim":112`, `"trim":999`),
    (`"depth":0`, `"depth":990000`),
    (`"lanes":[`, `"lanes":[{},`),
    (`"lanes":[`, `"lanes":`),
  )
  expect text.contains(sound)
  tab.store(:local, "bottle", text.replace(sound, damaged))
  tab.reload()
  wait(1s)
  expect all_that_was_made(tab) == all_that_was_made(open_tab("/", browser: "another"))
}

test "a tab that's left alone doesn't save over the one that's being played with" {
  (idle, busy) = (open_bottle(), open_bottle())
  busy.click("Move right")
  wait(5s)
  expect text_of(idle, "#over") == "Over the inn"
  busy.reload()
  expect text_of(busy, "#over") == "Over the post office"
}

test "if the bottle can't be saved, the page says so once and plays on" {
  notice = "Your changes couldn't be saved on this device."
  tab = open_bottle()
  tab.set_storage_full(true)
  tab.key_down("s")
  wait(1s)
  expect tab.has_text(css("body"), notice)
  tab.click("Dismiss")
  wait(2s)
  expect not tab.has_text(css("body"), notice) and text_of(tab, "#verdict b") == "Pip is sinking."
}

// This tab is left while Pip is sinking, and another then lights the inn and is closed.
fn forgotten() -> BrowserTab {
  tab = open_bottle()
  tab.type(steady, "20")
  wait(2500ms)
  expect text_of(tab, "#verdict b") == "Pip is sinking."
  tab.hide()

  second = inn_lit()
  wait(5s)
  expect text_of(second, "#home-count") == "1 of 5 home"
  second.close()
  tab
}

test "a look at a forgotten tab doesn't wipe out newer play" {
  tab = forgotten()
  tab.show()
  wait(1s)
  tab.close()
  expect text_of(open_bottle(), ".building.lit, #home-count") == "inn | 1 of 5 home"
}

test "playing in a forgotten tab makes its bottle the one that's remembered" {
  set_time_limit(120s)
  tab = forgotten()
  tab.show()
  wait(1s)
  tab.click(role(:tab, "Bruno"))

  // That's his trim already, so this presses the knob where it is, 48 steps along out of 53.
  box = tab.bounding_box("Trim the bubble")
  tab.point_at("Trim the bubble", 8.0 + (box.width - 16.0) * 48.0 / 53.0, box.height / 2.0)
  tab.pointer_down()
  tab.pointer_up()
  tab.close()
  next = open_bottle()
  next.click(role(:tab, "Bruno"))
  expect text_of(next, "#home-count") == "0 of 5 home" and next.value("Trim the bubble") == "150"
}

fn saved(tab: BrowserTab) -> Bottle {
  json.try_decode<Bottle>(tab.stored(:local, "bottle") else "") else panic("nothing was saved")
}

fn saved_trim(tab: BrowserTab, name: Name) -> Int { saved(tab).team_of(name).member(name).trim }

fn has_its_water_saved(tab: BrowserTab) -> Bool {
  water = saved(tab).water
  text_of(tab, "#squeeze, #temperature")
    == "{water.squeeze / 1000} kPa | {water.temperature / 1000} °C"
}

// Mabel's hook is empty, Otto hangs under Pip with the lantern, and Bruno is stuck below. The water
// is warming. Another tab has trimmed Juno to 141 since, which marks its bottle.
fn overtaken() -> BrowserTab {
  tab = first_dive()
  tab.click(role(:tab, "Mabel"))
  tab.press("x")
  hook(tab, "Otto", "Pip")
  tab.press("w")
  tab.hide()

  second = open_bottle()
  second.click(role(:tab, "Juno"))
  second.type("Trim the bubble", "141")
  second.close()
  tab.show()
  tab
}

test "every way of playing makes a tab's bottle the one that's saved, and it goes on being saved" {
  set_time_limit(120s)
  inputs: List<Input> = each(
    [:keys("s")],
    [:click("Hold to squeeze")],
    [:slide(steady, "5")],
    [:keys("w")],
    [:slide("Trim the bubble", "135")],
    [:keys("d")],
    [:click("Hook under…"), :click(role(:menuitem, "Mabel"))],
    [:click("Unhook Otto")],
    [:click("Pass it to…"), :click(role(:menuitem, "Mabel"))],
    [:keys("x")],
    flooding,
    starting_over,
  )
  tab = overtaken()
  wait(1s)
  perform(tab, inputs)
  expect saved_trim(tab, :juno) == 140
  wait(1s)
  expect has_its_water_saved(tab)
}

test "nothing else that's done in a tab replaces newer play" {
  set_time_limit(120s)
  inputs: List<Input> = each(
    [],
    [:click(role(:tab, "Juno")), :keys("e")],
    [:click("Slow motion"), :keys("p"), :slide("Look back", "0"), :click("Next"), :keys("p")],
    [:keys("p"), :click("Play it again"), :click("Carry on")],
    [:keys("p s w d x"), :slide(steady, "5"), :slide("Trim the bubble", "135"), :keys("p")],
    // Pip's chain has no lane on its left, and Mabel has nothing to let go of.
    [:keys("a"), :click(role(:tab, "Mabel")), :keys("x")],
    canceled(flooding),
  )
  tab = overtaken()
  newer = saved(tab)
  perform(tab, inputs)
  wait(2s)
  expect saved(tab) == newer and saved_trim(tab, :juno) == 141 and not has_its_water_saved(tab)
}

test "a press in the picture is playing if it's meant to squeeze, and not if it chooses a diver" {
  set_time_limit(120s)
  tab = overtaken()
  for spot in [spots.mabel, spots.name_over(:bakery), spots.sunken_bruno] {
    click_at(tab, spot, lasting: 200ms)
  }

  tab.press("p")
  click_at(tab, spots.sunken_bruno, lasting: 600ms)
  tab.press("p")
  wait(1s)
  expect saved_trim(tab, :juno) == 141

  if each(true, false) {
    click_at(tab, spots.open_water)
  } else {
    click_at(tab, spots.sunken_bruno, lasting: 600ms)
  }

  expect saved_trim(tab, :juno) == 140
}

test "a hold on a sunken diver is playing before it lifts, even if the clock has stopped since" {
  set_time_limit(120s)
  tab = overtaken()
  mouse_down(tab, spots.sunken_bruno)
  if each(false, true) { tab.press("p") }
  wait(400ms)
  expect saved_trim(tab, :juno) == 141
  wait(200ms)
  expect saved_trim(tab, :juno) == 140 and not tab.is_visible(refusal)
}

// This is all that a tab leaves in its browser's storage, once Pip has been moved.
fn copy_other_play(tab: BrowserTab, is_heard: Bool) -> Bottle {
  other = open_tab("/", browser: "another")
  other.press("d")
  for key in other.stored_keys(:local) {
    tab.store(:local, key, other.stored(:local, key), is_heard: is_heard)
  }

  saved(other)
}

test "a tab doesn't replace newer play even if it was frozen, and missed the news" {
  tab = open_bottle()
  tab.type(steady, "20")
  wait(1s)
  newer = copy_other_play(tab, each(true, false))
  wait(2s)
  expect saved(tab) == newer
}

test "the bottle that was last played with goes on being saved after a reload, or a new visit" {
  var tab = open_bottle()
  tab.type(steady, "60")
  wait(12s)
  if each(true, false) {
    tab.reload()
  } else {
    tab.close()
    tab = open_bottle()
  }

  wait(15s)
  expect has_its_water_saved(tab) and saved(tab).team_of(:pip).is_at_top()
}

// Each play gives Bruno a new trim, which marks that bottle, and sets its water going.
test "however three tabs are opened, hidden and played with, the last one played with is saved" {
  set_time_limit(120s)
  var dice = random.new(each(0..8))
  var tabs = [open_bottle(), open_bottle(), open_bottle()]
  var mark = 150, player: Int? = none
  for _ in 0..25 {
    i = dice.below(tabs.size)
    match dice.below(5) {
      0 => tabs[i].hide()
      1 => tabs[i].show()
      2 => {
        tabs[i].close()
        tabs[i] = open_bottle()
        if player == i { player = none }
      }
      3 => {
        (mark, player) = (mark - 1, i)
        tabs[i].show()
        tabs[i].click(role(:tab, "Bruno"))
        tabs[i].type("Trim the bubble", "{mark}")
        tabs[i].type(steady, "{dice.below(20)}")
        tabs[i].press("w")
      }
      else => wait(1s)
    }

    always(() => saved_trim(tabs[i], :bruno) == mark, () => wait(400ms))
    if player is some(last) { expect has_its_water_saved(tabs[last]) }
  }
}
