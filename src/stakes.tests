import ./geometry { Shape }

fn Stakes.stake(edit self, line: Railway, route: [Shape]) {
  @extend(line, geometry.trace_route(@end(line), route))
}

test "a route is refused if it starts in the wrong place, or has a gap" {
  line = Railway.new()
  var route = geometry.trace_route(line.railhead(), [:straight, :straight, :straight])
  _ = route.remove(each(0, 1))

  var stakes = Stakes.new()
  expect stakes.extend(line, route) fails Snag.does_not_join
  expect stakes.pieces.is_empty()
}

test "a route that was planned before someone else staked theirs is refused" {
  line = Railway.new()
  var stakes = Stakes.new()
  planned = geometry.trace_route(stakes.end(line), [:left])
  stakes.stake(line, [:straight])
  expect stakes.extend(line, planned) fails Snag.does_not_join
}

test "forty pieces can be staked, and undo can add more, which can still be surveyed" {
  var line = Railway.new(), stakes = Stakes.new()
  stakes.stake(line, line.circuit().map(rail => match railway.kind_of(rail) {
    :straight => Shape.straight
    :curve => Shape.left
    :ramp => Shape.up
  }))

  expect stakes.stake(line, [:straight]) fails BadRoute.too_long

  queue = stakes.queue_at_end(line)
  for _ in 0..5 { stakes.retreat(line.take_back()) }
  expect stakes.pieces.size == 45
  expect stakes.stake(line, []) succeeds
  expect stakes.queue_at_end(line) == queue
}
