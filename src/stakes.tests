import ./geometry { Shape }
import ./state { State }

fn Stakes.stake(edit self, line: Railway, route: [Shape]) {
  @extend(line, geometry.trace_route(@end(line), route))
}

test "a route is refused if it starts in the wrong place, or has a gap" {
  line = Railway.new()
  var route = geometry.trace_route(line.railhead(), [:straight, :straight, :straight])
  _ = route.remove(each(0, 1))

  var stakes = Stakes.new()
  expect stakes.extend(line, route) fails Snag.does_not_join
  expect stakes.pieces.is_empty()
}

test "a route that was planned before someone else staked theirs is refused" {
  line = Railway.new()
  var stakes = Stakes.new()
  planned = geometry.trace_route(stakes.end(line), [:left])
  stakes.stake(line, [:straight])
  expect stakes.extend(line, planned) fails Snag.does_not_join
}

test "forty pieces can be staked, and undo can add more, which can still be surveyed" {
  var journey = State.new()
  route = journey.railway.circuit().map(rail => match railway.kind_of(rail) {
    :straight => Shape.straight
    :curve => Shape.left
    :ramp => Shape.up
  })

  _ = journey.perform(:stake(geometry.trace_route(journey.railway.railhead(), route)))
  one_more = Piece { start: journey.stakes.end(journey.railway), shape: :straight }
  expect journey.perform(:stake([one_more])) fails BadRoute.too_long

  queue = journey.stakes.queue_at_end(journey.railway)
  for _ in 0..5 { _ = journey.perform(:take_back) }
  expect journey.stakes.pieces.size == 45
  expect journey.perform(:survey) succeeds
  expect journey.stakes.queue_at_end(journey.railway) == queue
}
