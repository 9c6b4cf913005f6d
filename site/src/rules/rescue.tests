import ./playing { hold, squeezed }

test "a rescue brings up the leanest diver from under the horse" {
  var bottle = Bottle()
  bottle.trim(:pip, 102)
  bottle.move(:inn, :park)
  hold(edit bottle, squeezed, 15s)
  expect bottle.teams().all(team => team.is_on_bottom()) and bottle.team_of(:pip).cargo == :horse

  rescue(edit bottle, List.filled(250, Step(20)), List.filled(4500, Step(20)))
  expect bottle.teams().all(team => team.is_at_top())
}
