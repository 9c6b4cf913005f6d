// Five divers and five ornaments can't fill six lanes, so there's always room to unhook or let go.
part of bottle

proof fn a_lane_is_clear(bottle: Bottle) {
  claim any lane in bottle.lanes { lane.loose is none }

  sum_by_rows_or_columns(
    bottle.lanes,
    Ornament.all,
    (lane, ornament) => lane.copies_of(ornament),
    lane => lane.ornament_count(),
    _ => 1,
  )
}

proof fn counts_every_diver(bottle: Bottle) {
  claim bottle.lanes.sum(lane => lane.diver_count()) == most_divers

  sum_by_rows_or_columns(
    bottle.lanes,
    Name.all,
    (lane, name) => lane.divers_named(name),
    lane => lane.diver_count(),
    _ => 1,
  )
}

proof fn a_lane_is_empty(bottle: Bottle) {
  claim any lane in bottle.lanes { lane.team is none }

  counts_every_diver(bottle)
}

proof fn two_teams_fit_in_one(bottle: Bottle, lower: Building, upper: Building) {
  require lower != upper
  claim bottle.lanes[Int(lower)].diver_count() + bottle.lanes[Int(upper)].diver_count()
    <= most_divers

  counts_every_diver(bottle)
}
