import ./geometry { Shape }
import ./state { State }

fn Stakes.stake(edit self, railway: Railway, route: [Shape]) {
  @extend(railway, geometry.trace_route(@end(railway), route))
}

test "a route is refused if it starts in the wrong place, or has a gap" {
  railway = Railway.new()
  var route = geometry.trace_route(railway.railhead(), [:straight, :straight, :straight])
  _ = route.remove(each(0, 1))

  var stakes = Stakes.new()
  expect stakes.extend(railway, route) fails Snag.does_not_join
  expect stakes.pieces.is_empty()
}

test "a route that was planned before someone else staked theirs is refused" {
  railway = Railway.new()
  var stakes = Stakes.new()
  planned = geometry.trace_route(stakes.end(railway), [:left])
  stakes.stake(railway, [:straight])
  expect stakes.extend(railway, planned) fails Snag.does_not_join
}

test "forty pieces can be staked, and undo can add more, which can still be surveyed" {
  var journey = State.new()
  route = journey.railway.circuit().map(rail => match railway.kind_of(rail) {
    :straight => Shape.straight
    :curve => Shape.left
    :ramp => Shape.up
  })

  _ = journey.perform(:stake(geometry.trace_route(journey.railway.railhead(), route)))
  one_more = Piece { start: journey.stakes.end(journey.railway), shape: :straight }
  expect journey.perform(:stake([one_more])) fails BadRoute.too_long

  queue = journey.stakes.queue_at_end(journey.railway)
  for _ in 0..5 { _ = journey.perform(:take_back) }
  expect journey.stakes.pieces.size == 45
  expect journey.perform(:survey) succeeds
  expect journey.stakes.queue_at_end(journey.railway) == queue
}
