import ./playing { after_first_dive, hold, left_alone, squeezed }
import ./water { warm_water }

fn floating(bottle: Bottle) -> List<Name> {
  Name.all.filter(name => bottle.team_of(name).is_at_top())
}

test "a growing squeeze sends the divers down one by one" {
  var bottle = Bottle()
  for sunk, kilopascals in [12, 13, 23, 32, 41, 51] {
    hold(edit bottle, Water { squeeze: kilopascals * 1000 }, 3s)
    expect floating(bottle) == Name.all[sunk..]
  }
}

test "the first dive lifts three ornaments, and Bruno needs warmth to bring up the bell" {
  var bottle = after_first_dive()
  expect floating(bottle) == [:pip, :mabel, :otto, :juno]
  expect Ornament.all.map(ornament => bottle.place_of(ornament).hold)
    == [:on_hook(:mabel), :on_hook(:otto), :on_hook(:juno), :on_hook(:bruno), :on_the_bottom]

  hold(edit bottle, warm_water, 15s)
  hold(edit bottle, left_alone, 15s)
  expect floating(bottle) == Name.all
}

test "an ornament that's let go falls, and then lands" {
  var bottle = after_first_dive()
  bottle.let_go(:post_office)
  expect bottle.place_of(:cat) == Place { hold: :falling, building: :post_office, depth: 140_000 }
  hold(edit bottle, left_alone, 3s)
  expect bottle.place_of(:cat)
    == Place { hold: :on_the_bottom, building: :post_office, depth: 910_000 }
  expect not bottle.is_home(:cat)
}

test "a diver that lets go on the bottom comes up empty, even if it was being squeezed" {
  var bottle = Bottle()
  hold(edit bottle, squeezed, 15s)
  bottle.let_go(:bakery)
  hold(edit bottle, squeezed, 2s)
  hold(edit bottle, left_alone, 15s)
  expect bottle.team_of(:bruno).is_at_top()
  expect bottle.place_of(:bell).hold == :on_the_bottom
}

test "letting go of nothing changes nothing" {
  var bottle = Bottle()
  bottle.let_go(each(Building.inn, Building.park))
  expect bottle == Bottle()
}
