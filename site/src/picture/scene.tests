import test_tabs { BrowserTab, css, wait }
import ../browsing { drawn_at, first_dive, open_bottle, squeeze_for, steady, text_of }

with test_tabs

test "the ruler uses the scale that the divers are drawn at" {
  tab = open_bottle()
  for centimeters in [0, 20, 40, 60, 80, 100] {
    y = tab.attribute(css(".ruler text", text: "{centimeters} cm"), "y") else ""

    // The surface is at 190, a centimeter is 6 units, and a label sits 4.5 below its mark.
    expect y.to_float() == 194.5 + 6.0 * F64(centimeters)
  }
}

fn has_waist(tab: BrowserTab, left: Int, right: Int) -> Bool {
  outline = tab.attribute(css(".glass"), "d") else return false
  outline.contains("{left}.0 460") and outline.contains("{right}.0 460")
}

test "the bottle's sides go in as it's squeezed" {
  tab = open_bottle()
  expect has_waist(tab, 112, 508)
  tab.type(steady, "60")
  wait(7s)
  expect has_waist(tab, 131, 489)
}

test "only a diver who's too heavy looks surprised" {
  tab = open_bottle()
  tab.type(steady, "25")
  wait(3s)
  expect Name.all.map(name => tab.count(css("#diver-{name.name} circle.mouth"))) == [1, 1, 0, 0, 0]
}

test "a name tag follows its diver" {
  tab = open_bottle()
  tab.click("Move right")
  expect tab.attribute(css(".name-tag.tint-pip"), "x") == "220"
  expect tab.attribute(css(".name-tag.tint-mabel"), "x") == "160"
}

test "a falling ornament is drawn on its way down" {
  tab = first_dive()
  tab.click("Mabel")
  tab.click("Let go of the cat")
  wait(1s)

  // It has fallen from 14 cm to 48, and the picture trails by about two.
  expect drawn_at(tab, "#ornament-cat") == (1, 46)
}

test "there's no line for too deep when a diver would sink from any depth" {
  tab = open_bottle()
  tab.click("Bruno")
  tab.click("Move right")
  squeeze_for(tab, 15s)
  expect text_of(tab, "#verdict b") == "Bruno is anchored." and tab.count(css(".no-return")) == 0
}

test "no hand covers a mark of the ruler, and no sign is behind a diver on the street" {
  set_time_limit(120s)
  tab = open_bottle()
  tab.type(steady, "25")
  wait(15s)
  expect text_of(tab, ".building.occupied") == "inn | post office"
  for (one, other) in [(".ruler text", ".palm, .finger, .cuff"), (".sign", "#scene .figure")] {
    for box in tab.bounding_boxes(css(one)) {
      expect not tab.bounding_boxes(css(other)).any(near => near.overlaps(box))
    }
  }
}
