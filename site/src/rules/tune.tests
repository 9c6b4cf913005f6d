import ./playing { after_first_dive, hold, left_alone, squeezed }

test "a diver sounds low on leaving and high on returning, and a still bottle is silent" {
  var bottle = Bottle()
  expect notes_between(bottle, bottle) == []
  hold(edit bottle, squeezed, 3s)
  expect notes_between(Bottle(), bottle) == [440, 392]
  expect notes_between(bottle, Bottle()) == [880, 784]
}

test "each catch clinks, and a homecoming plays a chord" {
  var bottle = after_first_dive()
  expect notes_between(Bottle(), bottle).count(note => note == clink) == 4
  bottle.move(:town_hall, :inn)
  bottle.let_go(:inn)
  hold(edit bottle, left_alone, 3s)
  expect notes_between(after_first_dive(), bottle) == home_chord
}
