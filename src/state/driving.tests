import ./drivers { attempt, journey_with_track, lay_route, new_journey, run }

fn news_of_standing(events: [Event]) -> List<Event> {
  events.filter(event => event is :halted(_) | :stopped | :out_of_track)
}

test "the engine runs to a halt just as it would to the end of a track that stopped there" {
  var short = journey_with_track(each(5..=20)), long = journey_with_track(25)
  last = short.railway.track[short.railway.track.size - 1].piece.start.square
  long.set_halt(last)
  throttle = each(Throttle.slow, :half, :full)
  short.drive(throttle)
  long.drive(throttle)
  for _ in 0..100 {
    expect short.tick().has(:out_of_track) == long.tick().has(:halted(last))
    expect (short.railway.nose, short.village.coal) == (long.railway.nose, long.village.coal)
  }

  expect long.halt is none
}

test "a halt is accepted exactly when plain stop wouldn't carry the engine past it" {
  var state = journey_with_track(25)
  state.drive(:full)
  _ = run(edit state, each(0..12))
  index = state.railway.front_index() + each(1..=5)
  square = state.railway.track[index].piece.start.square

  var braked = copy state
  braked.drive(:stop)
  _ = run(edit braked, 10)
  if braked.railway.front_index() > index {
    expect state.set_halt(square) fails :too_fast
  } else {
    state.set_halt(square)
    expect news_of_standing(run(edit state, 30)) == [:halted(square)]
  }
}

test "a halt outlasts a change of route, and works once track is laid there again" {
  var state = new_journey()
  square = Square { x: 5, y: 0 }
  state.set_halt(square)
  _ = state.perform(:take_back)
  state.drive(:half)
  expect news_of_standing(run(edit state, 30)) == [:out_of_track]
  expect state.halt == square and state.throttle is :half

  lay_route(edit state, [:left, :straight])
  expect news_of_standing(run(edit state, 30)) == [:halted(square)]
}

test "an engine that stands short of the far end hasn't halted, and a party still holds it" {
  var state = new_journey()
  square = Square { x: 2, y: 0 }
  state.drive(:half)
  _ = run(edit state, 3)
  state.drive(:stop)
  state.set_halt(square)
  expect news_of_standing(run(edit state, 10)) == [:stopped]
  expect state.railway.front_square() == square and state.halt == square

  state.drive(:full)
  expect state.tick(is_party_out: true) == [] and state.railway.speed == 0
  expect news_of_standing(run(edit state, 10)) == [:halted(square)]
}

test "a square behind the engine can have a halt if the stakes come round to it again" {
  var state = new_journey()
  for _ in 0..50 { _ = state.forage() }
  lay_route(edit state, [:straight, :straight, :up, :straight, :left, :left])
  lay_route(edit state, [:straight, :straight, :left])
  head = state.railway.railhead()
  _ = state.perform(:stake([Piece { start: head, shape: :straight }]))
  state.drive(:slow)
  while state.railway.front_square() != head.square { _ = state.tick() }
  expect state.set_halt(head.square) fails :not_ahead

  _ = run(edit state, 5)
  state.set_halt(head.square)
  expect news_of_standing(run(edit state, 60)) == [:out_of_track]
  while attempt(edit state, :lift) {}
  lay_route(edit state, [:straight, :left])
  expect news_of_standing(run(edit state, 20)) == [:halted(head.square)]
}

type Order = lift | lay | take_back | stake | drive(Throttle) | stop_at(u8)

test "after any play, the engine has passed no halt, and stays where it's said to have halted" (
  turns: List<(Order, u8)>,
) {
  var state = journey_with_track(8), halted_at: Square? = none
  state.drive(:full)
  for (order, pause) in turns {
    (head, end) = (state.railway.railhead(), state.stakes.end(state.railway))
    match order {
      :lift => _ = attempt(edit state, :lift) and attempt(edit state, :pass)
      :lay => _ = Shape.all.any(shape => attempt(edit state, :lay(Piece { start: head, shape })))
      :take_back => _ = attempt(edit state, :take_back)
      :stake =>
        _ = Shape.all.any(shape => attempt(edit state, :stake([Piece { start: end, shape }])))
      :drive(throttle) => {
        state.drive(throttle)
        if throttle is not :stop { halted_at = none }
      }
      :stop_at(choice) => {
        laid = state.railway.track[state.railway.front_index()..].map(it => it.piece)
        route = laid + state.stakes.pieces
        state.set_halt(route[choice % route.size].start.square) catch _ {}
      }
    }

    for _ in 0..pause % 8 {
      (halt, was) = (state.halt, state.railway.front_square())
      news = news_of_standing(state.tick())
      here = state.railway.front_square()
      if halt == was { expect here == was }
      if state.halt != halt or news.any(event => event is :halted(_)) {
        expect news == [:halted(here)] and halt == here and state.halt is none
        halted_at = here
      }

      if halted_at is some(square) { expect here == square and state.railway.speed == 0 }
    }
  }
}
