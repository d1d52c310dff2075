import ./geometry { Shape }

fn Stakes.stake(edit self, line: Railway, route: [Shape]) {
  @extend(line, geometry.trace_route(@end(line), route))
}

test "a route is refused if it starts in the wrong place, or has a gap" {
  line = Railway.new()
  var route = geometry.trace_route(line.railhead(), [:straight, :straight, :straight])
  _ = route.remove(each(0, 1))

  var stakes = Stakes.new()
  expect stakes.extend(line, route) fails Snag.does_not_join
  expect stakes.pieces.is_empty()
}

test "a route that was planned before someone else staked theirs is refused" {
  line = Railway.new()
  var stakes = Stakes.new()
  planned = geometry.trace_route(stakes.end(line), [:left])
  stakes.stake(line, [:straight])
  expect stakes.extend(line, planned) fails Snag.does_not_join
}
