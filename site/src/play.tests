import test_tabs { BrowserTab, css, open_tab, role, wait }
import ./browsing { first_dive, open_bottle, squeeze_for, text_of }

with test_tabs

test "a building that has been lit is still lit after a reload" {
  tab = first_dive()
  for control in ["Otto", "Move left", "Move left", "Let go of the lantern"] { tab.click(control) }
  wait(3s)
  tab.reload()
  expect text_of(tab, ".building.lit, #home-count") == "inn | 1 of 5 home"
}

// Where each ornament and diver is, who's hooked to whom, and how each is trimmed.
fn all_that_was_made(tab: BrowserTab) -> List<Text> {
  var facts = tab.texts(css(".whereabouts"))
  for name in Name.all {
    tab.click(role(:tab, name.label))
    facts += [text_of(tab, "#depth, #verdict b, #over"), tab.value("Trim the bubble")]
  }

  facts
}

type Deed = dive | trim | move | hook | unhook | let_go | flood

fn Deed.carry_out(self, tab: BrowserTab) {
  tab.click(role(:tab, "Otto"))
  match self {
    :dive => squeeze_for(tab, 15s)
    :trim => tab.type("Trim the bubble", "150")
    :move => tab.click("Move right")
    :hook => browsing.hook(tab, "Otto", "Pip")
    :unhook => tab.click("Unhook Otto")
    :let_go => tab.click("Let go of the lantern")
    :flood => {
      tab.click("Flood it again")
      tab.click("Flood it")
    }
  }
}

test "whatever has been done to the bottle is still there after a reload, and on the next visit" {
  set_time_limit(120s)
  var tab = open_bottle()
  for deed in Deed.all {
    before = all_that_was_made(tab)
    deed.carry_out(tab)
    wait(if deed == :dive { 15s } else { 3s })
    made = all_that_was_made(tab)
    expect made != before

    tab.reload()
    expect all_that_was_made(tab) == made
    tab.close()
    tab = open_bottle()
    expect all_that_was_made(tab) == made
  }
}

test "a saved bottle that breaks a rule is set aside for a fresh one" {
  tab = open_bottle()
  tab.click("Move right")
  text = tab.stored(:local, "bottle") else panic("nothing was saved")
  (sound, damaged) = each(
    (`"cat"`, `"bell"`),
    (`"otto"`, `"juno"`),
    (`"trim":112`, `"trim":999`),
    (`"depth":0`, `"depth":990000`),
    (`"lanes":[`, `"lanes":[{},`),
    (`"lanes":[`, `"lanes":`),
  )
  expect text.contains(sound)
  tab.store(:local, "bottle", text.replace(sound, damaged))
  tab.reload()
  wait(1s)
  expect all_that_was_made(tab) == all_that_was_made(open_tab("/", browser: "another"))
}

test "a tab that's left alone doesn't save over the one that's being played with" {
  (idle, busy) = (open_bottle(), open_bottle())
  busy.click("Move right")
  wait(5s)
  expect text_of(idle, "#over") == "Over the inn"
  busy.reload()
  expect text_of(busy, "#over") == "Over the post office"
}

test "if the bottle can't be saved, the page says so once and plays on" {
  notice = "Your changes couldn't be saved on this device."
  tab = open_bottle()
  tab.set_storage_full(true)
  tab.key_down("s")
  wait(1s)
  expect tab.has_text(css("body"), notice)
  tab.click("Dismiss")
  wait(2s)
  expect not tab.has_text(css("body"), notice) and text_of(tab, "#verdict b") == "Pip is sinking."
}
