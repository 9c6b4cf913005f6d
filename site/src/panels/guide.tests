import test_tabs { css, role, wait }
import ../browsing { first_dive, open_bottle, squeeze_for, steady, text_of, unhook_otto_at }

with test_tabs

test "an answer appears once it has been seen, and Next skips what's already discovered" {
  tab = open_bottle()
  expect text_of(tab, "#found-count, .lesson h2, #answer") == "0 of 9 discovered | Sink a diver"
  expect tab.has_text(css(".lesson"), "Press the bottle, and keep pressing")
  expect not tab.has_text(css(".lesson"), "The bubble!")
  squeeze_for(tab, 7s)
  expect tab.has_text(css("#answer"), "The bubble!")
  expect tab.is_visible("Discovered: Send all five down") and tab.count(css(".bead.found")) == 2
  tab.click("Next: Lift a treasure")
  expect text_of(tab, "#found-count, .lesson h2, #answer") == "2 of 9 discovered | Lift a treasure"
}

test "after a reload, the guide opens at the first thing that's left" {
  tab = first_dive()
  tab.reload()
  expect text_of(tab, "#found-count, .lesson h2") == "3 of 9 discovered | Warm someone home"
}

test "two tabs that play at once both add to the logbook" {
  (first, second) = (open_bottle(), open_bottle())
  second.click(role(:tab, "Bruno"))
  second.type("Trim the bubble", "102")
  second.type(steady, "5")
  squeeze_for(first, 8s)
  expect text_of(each(first, second), "#found-count") == "3 of 9 discovered"
}

test "the guide works when what's saved is nonsense, and nothing more can be saved" {
  tab = open_bottle()
  tab.store(:local, "logbook", "nonsense")
  tab.reload()
  tab.set_storage_full(true)
  squeeze_for(tab, 7s)
  expect text_of(tab, "#found-count") == "2 of 9 discovered" and tab.count(css(".toast")) == 2
}

test "the hovering lesson counts the seconds" {
  tab = open_bottle()
  tab.click(role(:tab, "Hover like a fish"))
  expect text_of(tab, "#hover-clock") == "0 of 15 seconds"

  // Pip leaves the top after 1.2 seconds.
  tab.type(steady, "13")
  wait(4700ms)
  expect text_of(tab, "#hover-clock") == "3 of 15 seconds"
}

test "a diver who hovers for fifteen seconds makes that discovery" {
  tab = unhook_otto_at("30")
  tab.click(role(:tab, "Hover like a fish"))
  wait(16s)
  expect tab.is_visible("Discovered: Hover like a fish")
  expect text_of(tab, "#answer").starts_with("Slip down a little and the bubble shrinks")
}
