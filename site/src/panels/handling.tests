import test_tabs { css, role, wait }
import ../browsing {
  chosen, diver_depths, drawn_at, first_dive, hook, lantern_over_inn, open_bottle, pass, refusal,
  squeeze_for, steady, text_of, whereabouts,
}

with test_tabs

test "trimming changes just the chosen diver, who then sinks at the squeeze that's promised" {
  tab = open_bottle()
  tab.click("Bruno")
  tab.type("Trim the bubble", "105")
  expect text_of(tab, "#bubble, #sinks-at") == "2.21 ml | Sinks at 6 kPa"
  tab.click("Pip")
  expect tab.value("Trim the bubble") == "112"

  tab.type(steady, "5")
  wait(5s)
  expect diver_depths(tab) == [0, 0, 0, 0, 0]
  tab.type(steady, "6")
  wait(15s)

  // He lands on the bell, which is 9 cm tall.
  expect diver_depths(tab) == [0, 0, 0, 0, 77]
}

test "a diver that's down is out of reach" {
  tab = open_bottle()
  controls = ["Trim the bubble", "Move right", "Hook under…"]
  expect controls.all(control => tab.is_enabled(control)) and tab.is_disabled("Move left")
  tab.type(steady, "15")
  wait(3s)
  expect controls.all(control => tab.is_disabled(control))
  expect text_of(tab, "#over") == "Over the inn, out of reach"
}

test "while the clock is stopped, even a sunken diver's controls can be tried, and say why not" {
  tab = first_dive()
  tab.click("Bruno")
  controls = ["Hook under…", "Pass it to…", "Unhook", "Move left", "Move right", "Trim the bubble"]
  expect controls.all(control => tab.is_disabled(control))
  tab.click("Stop the clock")
  expect controls.all(control => tab.is_enabled(control))
  tab.click("Pass it to…")
  expect tab.count(role(:menu)) == 0 and tab.is_visible(refusal)
}

test "a diver that warmth can't hold up at its depth isn't called too warm to sink" {
  tab = open_bottle()
  tab.type("Trim the bubble", "142")
  tab.type(steady, "60")
  wait(12s)
  tab.click("Warm the water")
  wait(6s)
  expect text_of(tab, "#verdict b, #sinks-at") == "Pip is on the bottom. | Would float at the top"
}

test "a diver that's stuck below is told that its figure is for the top" {
  tab = first_dive()
  tab.click("Bruno")
  expect text_of(tab, "#verdict b, #sinks-at") == "Bruno is stuck. | At the top, sinks at 4 kPa"
}

test "the inn lights up once its lantern has landed there" {
  tab = lantern_over_inn()
  expect text_of(tab, "#over") == "Over the inn"
  tab.click("Let go of the lantern")
  expect whereabouts(tab, :lantern) == "Falling" and tab.count(css(".building.lit")) == 0
  expect tab.is_disabled("Nothing to let go of")

  wait(4s)
  expect whereabouts(tab, :lantern) == "Home" and drawn_at(tab, "#ornament-lantern") == (0, 91)
  expect text_of(tab, ".building.lit") == "inn" and text_of(tab, "#home-count") == "1 of 5 home"
}

test "hooked divers are weighed together, and can be parted again" {
  tab = open_bottle()
  hook(tab, "Bruno", "Pip")
  wait(2s)
  expect drawn_at(tab, "#diver-bruno") == (0, 14)
  expect text_of(tab, "#depth, #bubble, #load, #displaced")
    == "Air at 14 cm | 3.11 ml | 5,000 mg | 6,115 mg"
  hook(tab, "Otto", "Bruno")
  expect text_of(tab, "#verdict b") == "Pip, Bruno and Otto are floating."

  tab.click("Unhook Otto")
  tab.click("Pip")
  tab.click("Unhook Bruno")
  wait(5s)
  expect diver_depths(tab) == [0, 0, 0, 0, 0] and tab.is_disabled("Unhook")
}

test "only a free hook at the top is offered" {
  tab = first_dive()
  expect tab.is_disabled("Hook under…")
  tab.click("Otto")
  tab.click("Hook under…")
  expect tab.texts(role(:menuitem)) == ["Pip"]
}

test "a diver that's anchored by the horse gets free by letting go" {
  tab = open_bottle()
  tab.click("Bruno")
  tab.click("Move right")
  squeeze_for(tab, 15s)
  expect text_of(tab, "#verdict b, #sinks-at")
    == "Bruno is anchored. | At the top, sinks with no squeeze"
  expect text_of(tab, "#label") == "Bruno has to let go"
  tab.click("Let go of the horse")
  wait(10s)
  expect text_of(tab, "#verdict b") == "Bruno is floating."
}

test "the menu of hooks closes if its diver sinks" {
  tab = open_bottle()
  tab.type(steady, "15")
  tab.click("Hook under…")
  expect tab.count(role(:menu)) == 1
  wait(3s)
  expect tab.count(role(:menu)) == 0
}

test "handling a diver disturbs neither the squeeze nor the warmth" {
  tab = first_dive()
  tab.type(steady, "3")
  tab.click("Warm the water")
  wait(6s)
  always(
    () => text_of(tab, "#squeeze, #temperature") == "3 kPa | 60 °C",
    () => {
      tab.type("Trim the bubble", "155")
      expect text_of(tab, "#sinks-at") == "Too warm to sink"
      tab.click("Move right")
      pass(tab, "Mabel", "Pip")
      pass(tab, "Pip", "Mabel")
      hook(tab, "Otto", "Pip")
      tab.click("Unhook Otto")
      tab.click("Let go of the lantern")
      wait(1s)
    },
  )
}

test "before any dive, nobody has anything to pass, whether or not the clock is stopped" {
  tab = open_bottle()
  if each(false, true) { tab.click("Stop the clock") }
  for name in Name.all {
    tab.click(role(:tab, name.label))
    expect tab.is_disabled("Pass it to…")
  }
}

test "Pip can just carry Mabel's cat, and still has it after a reload" {
  tab = first_dive()
  pass(tab, "Mabel", "Pip")
  expect chosen(tab) == "Pip" and whereabouts(tab, :cat) == "On Pip’s hook"
  expect text_of(tab, "#load, #displaced") == "1,600 mg | 1,608 mg"
  wait(10s)
  expect text_of(tab, "#verdict b, #sinks-at") == "Pip is floating. | Sinks at 1 kPa"
  expect drawn_at(tab, "#ornament-cat") == (0, 14)
  tab.click("Mabel")
  expect text_of(tab, "#load, #sinks-at") == "2,000 mg | Sinks at 23 kPa"

  tab.reload()
  expect whereabouts(tab, :cat) == "On Pip’s hook"
}

test "Pip takes Juno's postbox, and sinks with it" {
  tab = first_dive()
  pass(tab, "Juno", "Pip")
  expect text_of(tab, "#load, #sinks-at") == "1,950 mg | Sinks with no squeeze"
  wait(5s)
  expect text_of(tab, "#depth, #verdict b, #over b") == "Air at 77 cm | Pip is anchored. | inn"
  tab.click("Juno")
  expect text_of(tab, "#load, #verdict b, #over b") == "3,000 mg | Juno is floating. | belfry"
}

test "with his largest bubble, Pip can take Otto's lantern and light the inn" {
  tab = first_dive()
  tab.type("Trim the bubble", "155")
  pass(tab, "Otto", "Pip")
  wait(1s)
  expect text_of(tab, "#load, #displaced, #verdict b, #over b")
    == "1,750 mg | 1,995 mg | Pip is floating. | inn"
  tab.click("Let go of the lantern")
  wait(3s)
  expect text_of(tab, ".building.lit, #home-count") == "inn | 1 of 5 home"
}

test "a chain takes the lantern on its lowest hook, and can pass it back" {
  tab = first_dive()
  for control in ["Mabel", "Let go of the cat"] { tab.click(control) }
  hook(tab, "Pip", "Mabel")
  pass(tab, "Otto", "Pip")
  wait(2s)
  expect chosen(tab) == "Pip" and drawn_at(tab, "#ornament-lantern") == (1, 28)
  expect text_of(tab, "#load, #displaced, #verdict b, #over b")
    == "3,750 mg | 3,858 mg | Mabel and Pip are floating. | post office"

  pass(tab, each("Pip", "Mabel"), "Otto")
  expect chosen(tab) == "Otto" and text_of(tab, "#load") == "2,750 mg"
  tab.click("Mabel")
  expect text_of(tab, "#load") == "3,500 mg"
}

test "only free hooks at the top are offered an ornament, from left to right" {
  tab = first_dive()
  tab.click("Bruno")
  expect tab.is_disabled("Pass it to…") and tab.is_enabled("Let go of the bell")

  for control in ["Mabel", "Let go of the cat", "Move left", "Juno", "Pass it to…"] {
    tab.click(control)
  }

  expect tab.texts(role(:menuitem)) == ["Mabel", "Pip"]
}

test "a diver that sinks leaves the menu of passes, which closes when nobody is left" {
  tab = first_dive()
  tab.click("Warm the water")
  wait(10s)
  tab.click("Warm the water")
  wait(10s)
  tab.click("Pip")
  tab.type("Trim the bubble", "102")
  for control in ["Mabel", "Let go of the cat"] { tab.click(control) }
  tab.type("Trim the bubble", "110")

  // Pip sinks at 3 kPa and Mabel at 11, but Juno can stand 12.
  tab.click("Juno")
  tab.type(steady, "12")
  tab.click("Pass it to…")
  expect tab.texts(role(:menuitem)) == ["Pip", "Mabel"]
  wait(800ms)
  expect tab.texts(role(:menuitem)) == ["Mabel"]
  wait(1s)
  expect tab.count(role(:menu)) == 0 and tab.is_disabled("Pass it to…")
  expect text_of(tab, "#verdict b") == "Juno is floating."
}

test "the keyboard can open the menu of passes, and then leave it or choose" {
  tab = first_dive()
  tab.click("Mabel")
  tab.focus("Let go of the cat")
  for key in ["tab", "enter"] { tab.press(key) }
  expect tab.texts(role(:menuitem)) == ["Pip"]
  tab.press("escape")
  expect tab.count(role(:menu)) == 0 and tab.is_focused("Pass it to…")
  expect chosen(tab) == "Mabel" and whereabouts(tab, :cat) == "On Mabel’s hook"

  for key in ["enter", "enter"] { tab.press(key) }
  expect chosen(tab) == "Pip" and whereabouts(tab, :cat) == "On Pip’s hook"
  expect tab.is_focused("Pass it to…")
}

test "a finger can pass an ornament on a phone" {
  set_time_limit(120s)
  tab = first_dive()
  tab.resize(390, 800)
  for target in [role(:tab, "Mabel"), role(:button, "Pass it to…"), role(:menuitem, "Pip")] {
    tab.tap(target)
  }

  expect text_of(tab, ".glance :is(b, dd)") == "Pip is floating. | 1,600 mg | 1,608 mg | 0 kPa"
  expect not tab.overflows_horizontally(css("html, .panel"))
}

test "on a laptop the whole card fits, with passing beside letting go" {
  set_time_limit(120s)
  tab = first_dive()
  tab.resize(1366, 768)
  pass(tab, "Juno", "Pip")
  wait(5s)

  // Pip has the longest verdict and the longest label, Mabel can pass, and Juno has nothing.
  for name in ["Pip", "Mabel", "Juno"] {
    tab.click(role(:tab, name))
    card = tab.bounding_box(css(".inspector"))
    (drop, passing) = (tab.bounding_box(css(".drop")), tab.bounding_box("Pass it to…"))
    expect tab.bounding_box(css("h1")).y >= 0.0 and card.y + card.height <= 768.0
    expect passing.y == drop.y and passing.x > drop.x + drop.width
    expect not tab.overflows_horizontally(css("html, .panel, .drop"))
  }
}
