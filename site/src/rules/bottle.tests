import ./playing { after_first_dive, hold, left_alone, squeezed }
import ./water { warm_water }

fn floating(bottle: Bottle) -> List<Name> {
  Name.all.filter(name => bottle.team_of(name).is_at_top())
}

test "a growing squeeze sends the divers down one by one" {
  var bottle = Bottle()
  for sunk, kilopascals in [12, 13, 23, 32, 41, 51] {
    hold(edit bottle, Water { squeeze: kilopascals * 1000 }, 3s)
    expect floating(bottle) == Name.all[sunk..]
  }
}

test "the first dive lifts three ornaments, and Bruno needs warmth to bring up the bell" {
  var bottle = after_first_dive()
  expect floating(bottle) == [:pip, :mabel, :otto, :juno]
  expect Ornament.all.map(ornament => bottle.place_of(ornament).hold)
    == [:on_hook(:mabel), :on_hook(:otto), :on_hook(:juno), :on_hook(:bruno), :on_the_bottom]

  hold(edit bottle, warm_water, 15s)
  hold(edit bottle, left_alone, 15s)
  expect floating(bottle) == Name.all
}

test "an ornament that's let go falls, and then lands" {
  var bottle = after_first_dive()
  bottle.let_go(:post_office)
  expect bottle.place_of(:cat) == Place { hold: :falling, building: :post_office, depth: 140_000 }
  hold(edit bottle, left_alone, 3s)
  expect bottle.place_of(:cat)
    == Place { hold: :on_the_bottom, building: :post_office, depth: 910_000 }
  expect not bottle.is_home(:cat)
}

test "a diver that lets go on the bottom comes up empty, even if it was being squeezed" {
  var bottle = Bottle()
  hold(edit bottle, squeezed, 15s)
  bottle.let_go(:bakery)
  hold(edit bottle, squeezed, 2s)
  hold(edit bottle, left_alone, 15s)
  expect bottle.team_of(:bruno).is_at_top()
  expect bottle.place_of(:bell).hold == :on_the_bottom
}

test "letting go of nothing changes nothing" {
  var bottle = Bottle()
  bottle.let_go(each(Building.inn, Building.park))
  expect bottle == Bottle()
}

fn names_over(bottle: Bottle, building: Building) -> List<Name> {
  team = bottle.team_over(building) else return []
  team.divers.map(diver => diver.name)
}

test "an ornament that has been carried home stays there" {
  var bottle = after_first_dive()
  bottle.move(:town_hall, :inn)
  expect names_over(bottle, :inn) == [:otto] and names_over(bottle, :town_hall) == [:pip]
  bottle.let_go(:inn)
  expect not bottle.is_home(:lantern)
  hold(edit bottle, left_alone, 3s)
  expect bottle.is_home(:lantern)
  hold(edit bottle, squeezed, 15s)
  expect bottle.is_home(:lantern) and bottle.team_of(:otto).is_on_bottom()
}

test "an ornament that's dropped over another falls beside it" {
  var bottle = after_first_dive()
  bottle.move(:post_office, :park)
  bottle.let_go(:park)
  expect bottle.place_of(:cat).building == :bakery and bottle.place_of(:horse).building == :park
}

test "a team can pass over one that's down, but can't change places with it" {
  bottle = after_first_dive()
  expect not bottle.can_move(:belfry, :bakery)
  expect bottle.next_lane(:belfry, :right) == :park
  expect bottle.next_lane(:belfry, :left) == :town_hall
  expect bottle.next_lane(:inn, :left) is none and bottle.next_lane(:bakery, :left) is none
}

test "the lowest diver keeps its cargo through hooking and unhooking" {
  var bottle = after_first_dive()
  expect not bottle.can_hook(:inn, :post_office) and not bottle.can_hook(:inn, :inn)
  bottle.hook(:town_hall, :inn)
  expect names_over(bottle, :inn) == [:pip, :otto] and names_over(bottle, :town_hall) == []
  expect bottle.place_of(:lantern)
    == Place { hold: :on_hook(:otto), building: :inn, depth: 280_000 }

  bottle.unhook(:inn)
  expect names_over(bottle, :inn) == [:pip] and not bottle.can_unhook(:inn)
  expect bottle.place_of(:lantern)
    == Place { hold: :on_hook(:otto), building: :town_hall, depth: 280_000 }
}

test "an ornament can only be passed from the top, to a free hook at the top" {
  var bottle = after_first_dive()
  (from, to) = (Building.all[each(0..lane_count)], Building.all[each(0..lane_count)])
  is_allowed = to == :inn and from is :post_office | :town_hall | :belfry
  bottle.pass(from, to)
  expect (bottle != after_first_dive()) == is_allowed
}

test "a diver that has left the top can't be passed anything" {
  var bottle = after_first_dive()
  bottle.trim(:pip, 102)
  hold(edit bottle, Water { squeeze: 3000 }, 400ms)
  expect bottle.team_of(:pip).is_adrift() and bottle.team_of(:mabel).is_at_top()
  before = bottle
  bottle.pass(:post_office, :inn)
  expect bottle == before
}

test "a pass from one end of the avenue to the other can be passed back, and leaves no trace" {
  var bottle = after_first_dive()
  bottle.move(:belfry, :park)
  before = bottle
  bottle.pass(:park, :inn)
  expect bottle.place_of(:postbox) == Place { hold: :on_hook(:pip), building: :inn, depth: 140_000 }
  bottle.pass(:inn, :park)
  expect bottle == before
}

test "a diver that's passed the cat goes just as one that dived for it" (waters: List<Water>) {
  var passed = after_first_dive()
  passed.pass(:post_office, :inn)

  var fetched = Bottle()
  fetched.move(:inn, :post_office)
  hold(edit fetched, squeezed, 15s)
  hold(edit fetched, warm_water, 15s)
  hold(edit fetched, left_alone, 15s)
  fetched.move(:post_office, :inn)

  for wanted in [left_alone] + waters {
    hold(edit passed, wanted, 1s)
    hold(edit fetched, wanted, 1s)
    for name in [Name.pip, Name.mabel] { expect passed.team_of(name) == fetched.team_of(name) }
  }
}

test "a flood leaves no ornament at home" (seed: Int) {
  bottle = Bottle.flooded(seed)
  expect Ornament.all.all(ornament => not bottle.is_home(ornament))
}

expect Bottle.flooded(1) != Bottle.flooded(2)

fn hold_until(edit bottle: Bottle, wanted: Water, is_done: fn(Bottle) -> Bool) {
  for _ in 0..100 {
    if is_done(bottle) { return }
    hold(edit bottle, wanted, 200ms)
  }

  panic("a child would have given up after twenty seconds")
}

fn carry(edit bottle: Bottle, ornament: Ornament, to: Building) {
  bottle.move(bottle.lane_of(:pip), bottle.place_of(ornament).building)
  hold_until(edit bottle, squeezed, now => now.team_of(:pip).cargo == ornament)
  hold_until(edit bottle, left_alone, now => now.team_of(:pip).is_at_top())
  bottle.move(bottle.lane_of(:pip), to)
  bottle.let_go(to)
  hold_until(edit bottle, left_alone, now => now.place_of(ornament).hold == :on_the_bottom)
}

// One chain of all five divers can lift anything. When strays block each other's doorsteps, one of
// them waits in the park.
fn finish(edit bottle: Bottle) {
  for name in Name.all {
    bottle.trim(name, 155)
    bottle.hook(bottle.lane_of(name), bottle.lane_of(:pip))
  }

  for _ in 0..2 * Ornament.all.size {
    strays = Ornament.all.filter(ornament => not bottle.is_home(ornament))
    first = strays.first() else return
    match strays.first_where(stray => not bottle.has_ornament_outside(stray.home)) {
      some(stray) => carry(edit bottle, stray, stray.home)
      none => carry(edit bottle, first, :park)
    }
  }
}

// Every way to put each of these ornaments by a different building, and none by its own.
fn scatterings(ornaments: [Ornament]) -> List<List<Building>> {
  first = ornaments.first() else return [[]]
  var found = List<List<Building>>()
  for rest in scatterings(ornaments[1..]) {
    for building in Building.all {
      if building != first.home and not rest.has(building) { found.push([building] + rest) }
    }
  }

  found
}

test "every avenue that a flood could leave can be finished" {
  floods = scatterings(Ornament.all)
  expect floods.size == 309
  for buildings in floods {
    var lanes = Bottle().lanes.map(lane => Lane { team: lane.team })
    for i, ornament in Ornament.all { lanes[Int(buildings[i])].loose = Loose { ornament } }
    var bottle = Bottle { lanes }
    finish(edit bottle)
    expect Building.all.all(building => bottle.is_lit(building))
  }
}

type Move =
  | wait(Water)
  | dive
  | trim(Name, Trim)
  | move(Building, Building)
  | hook(Building, Building)
  | unhook(Building)
  | let_go(Building)
  | pass(Building, Building)

fn after_playing(seed: u8, moves: [Move]) -> Bottle {
  var bottle = Bottle.flooded(seed)
  for next in moves {
    match next {
      :wait(wanted) => hold(edit bottle, wanted, 2s)
      :dive => {
        hold(edit bottle, squeezed, 10s)
        hold(edit bottle, warm_water, 8s)
      }
      :trim(name, trim) => bottle.trim(name, trim)
      :move(from, to) => bottle.move(from, to)
      :hook(lower, upper) => bottle.hook(lower, upper)
      :unhook(building) => bottle.unhook(building)
      :let_go(building) => bottle.let_go(building)
      :pass(from, to) => bottle.pass(from, to)
    }
  }

  bottle
}

test "after any play at all, every diver can be brought home, and the avenue finished" (
  seed: u8,
  moves: List<Move>,
) {
  var bottle = after_playing(seed, moves)
  hold(edit bottle, warm_water, 15s)
  for building in Building.all { bottle.let_go(building) }
  hold(edit bottle, warm_water, 15s)
  expect floating(bottle) == Name.all
  expect Ornament.all.all(ornament => bottle.place_of(ornament).hold == :on_the_bottom)

  finish(edit bottle)
  expect bottle.is_restored()
}

test "after any play at all, a saved bottle reads back as it was" (seed: u8, moves: List<Move>) {
  bottle = after_playing(seed, moves)
  expect json.try_decode<Bottle>(json.encode(bottle)) == bottle
}
