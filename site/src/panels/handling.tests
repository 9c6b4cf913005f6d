import test_tabs { css, role, wait }
import ../browsing {
  diver_depths, drawn_at, first_dive, hook, open_bottle, squeeze_for, steady, text_of,
}

with test_tabs

test "trimming changes just the chosen diver, who then sinks at the squeeze that's promised" {
  tab = open_bottle()
  tab.click("Bruno")
  tab.type("Trim the bubble", "105")
  expect text_of(tab, "#bubble, #sinks-at") == "2.21 ml | Sinks at 6 kPa"
  tab.click("Pip")
  expect tab.value("Trim the bubble") == "112"

  tab.type(steady, "5")
  wait(5s)
  expect diver_depths(tab) == [0, 0, 0, 0, 0]
  tab.type(steady, "6")
  wait(15s)

  // He lands on the bell, which is 9 cm tall.
  expect diver_depths(tab) == [0, 0, 0, 0, 77]
}

test "a diver that's down is out of reach" {
  tab = open_bottle()
  controls = ["Trim the bubble", "Move right", "Hook under…"]
  expect controls.all(control => tab.is_enabled(control)) and tab.is_disabled("Move left")
  tab.type(steady, "15")
  wait(3s)
  expect controls.all(control => tab.is_disabled(control))
  expect text_of(tab, "#over") == "Over the inn, out of reach"
}

test "a diver that warmth can't hold up at its depth isn't called too warm to sink" {
  tab = open_bottle()
  tab.type("Trim the bubble", "142")
  tab.type(steady, "60")
  wait(12s)
  tab.click("Warm the water")
  wait(6s)
  expect text_of(tab, "#verdict b, #sinks-at") == "Pip is on the bottom. | Would float at the top"
}

test "a diver that's stuck below is told that its figure is for the top" {
  tab = first_dive()
  tab.click("Bruno")
  expect text_of(tab, "#verdict b, #sinks-at") == "Bruno is stuck. | At the top, sinks at 4 kPa"
}

test "the inn lights up once its lantern has landed there" {
  tab = first_dive()
  tab.click("Otto")
  tab.click("Move left")
  tab.click("Move left")
  expect text_of(tab, "#over") == "Over the inn"
  tab.click("Let go of the lantern")
  expect tab.texts(css(".whereabouts"))[1] == "Falling" and tab.count(css(".building.lit")) == 0
  expect tab.is_disabled("Nothing to let go of")

  wait(4s)
  expect tab.texts(css(".whereabouts"))[1] == "Home"
    and drawn_at(tab, "#ornament-lantern") == (0, 91)
  expect text_of(tab, ".building.lit") == "inn" and text_of(tab, "#home-count") == "1 of 5 home"
}

test "hooked divers are weighed together, and can be parted again" {
  tab = open_bottle()
  hook(tab, "Bruno", "Pip")
  wait(2s)
  expect drawn_at(tab, "#diver-bruno") == (0, 14)
  expect text_of(tab, "#depth, #bubble, #load, #displaced")
    == "Air at 14 cm | 3.11 ml | 5,000 mg | 6,115 mg"
  hook(tab, "Otto", "Bruno")
  expect text_of(tab, "#verdict b") == "Pip, Bruno and Otto are floating."

  tab.click("Unhook Otto")
  tab.click("Pip")
  tab.click("Unhook Bruno")
  wait(5s)
  expect diver_depths(tab) == [0, 0, 0, 0, 0] and tab.is_disabled("Unhook")
}

test "only a free hook at the top is offered" {
  tab = first_dive()
  expect tab.is_disabled("Hook under…")
  tab.click("Otto")
  tab.click("Hook under…")
  expect tab.texts(role(:menuitem)) == ["Pip"]
}

test "a diver that's anchored by the horse gets free by letting go" {
  tab = open_bottle()
  tab.click("Bruno")
  tab.click("Move right")
  squeeze_for(tab, 15s)
  expect text_of(tab, "#verdict b, #sinks-at")
    == "Bruno is anchored. | At the top, sinks with no squeeze"
  expect text_of(tab, "#label") == "Bruno has to let go"
  tab.click("Let go of the horse")
  wait(10s)
  expect text_of(tab, "#verdict b") == "Bruno is floating."
}

test "the menu of hooks closes if its diver sinks" {
  tab = open_bottle()
  tab.type(steady, "15")
  tab.click("Hook under…")
  expect tab.count(role(:menu)) == 1
  wait(3s)
  expect tab.count(role(:menu)) == 0
}

test "handling a diver disturbs neither the squeeze nor the warmth" {
  tab = first_dive()
  tab.type(steady, "3")
  tab.click("Warm the water")
  wait(6s)
  always(
    () => text_of(tab, "#squeeze, #temperature") == "3 kPa | 60 °C",
    () => {
      tab.type("Trim the bubble", "155")
      expect text_of(tab, "#sinks-at") == "Too warm to sink"
      tab.click("Move right")
      hook(tab, "Otto", "Pip")
      tab.click("Unhook Otto")
      tab.click("Let go of the lantern")
      wait(1s)
    },
  )
}
