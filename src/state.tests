import ./geometry { Shape }
import ./maps
import ./plans
import ./reports
import ./state/drivers {
  attempt, bring_rails_forward, forage_for, journey_with_track, lay_route, new_journey, next_shape,
  run, run_to_the_end, steer_for, travel_to,
}

test "coal is burned only to gain speed above slow, and the engine still moves without it" {
  var state = new_journey()
  state.drive(:slow)
  _ = run(edit state, 2)
  expect state.village.coal == 60

  // Each spurt gains one pace, and then gives it up again.
  var events = List<Event>()
  while state.village.coal >= 4 {
    if state.railway.rails_ahead() < 3 { lay_route(edit state, [next_shape(state)]) }
    coal = state.village.coal
    state.drive(:full)
    events.append(run(edit state, 1))
    expect (state.railway.speed, state.village.coal) == (3, coal - 4)
    state.drive(:slow)
    _ = run(edit state, 1)
  }

  expect events.count(event => event is :out_of_coal) == 1
  state.drive(:full)
  _ = run(edit state, 3)
  expect state.railway.speed == 2
}

test "an outpost gives its supplies once, however long the engine is beside it" {
  var state = new_journey()
  outpost = state.country.outpost_of(Square { x: 6, y: 0 })
  expect outpost.square == Square { x: 6, y: 7 }

  // This passes the outpost's west side, through three of the squares that it's hailed from.
  _ = state.perform(:take_back)
  lay_route(edit state, [
    :left,
    :straight,
    :straight,
    :straight,
    :up,
    :straight,
    :straight,
    :down,
    :straight,
  ])
  state.drive(:slow)
  timber = state.village.timber
  expect run(edit state, 59).filter(event => event is :called(..)) == [:called(outpost, true)]
  expect state.railway.front_square() == Square { x: 5, y: 8 }
  expect state.village.timber == timber + outpost.supplies.timber
  expect state.call_count() == 1
}

test "an engine that keeps coming back to an outpost gets its supplies just the first time" {
  var state = new_journey(each(1..=8))
  goal = state.country.outpost_of(Square { x: each(0, -1), y: each(0, -1) })
  state.drive(:slow)

  var calls = List<Outpost>(), arrivals = 0, was_beside = false
  for _ in 0..300 {
    for event in steer_for(edit state, goal.square) {
      if event is :called(outpost, _) { calls.push(outpost) }
    }

    is_beside = state.railway.front_square().distance_to(goal.square) <= 1
    if is_beside and not was_beside { arrivals += 1 }
    was_beside = is_beside
  }

  expect arrivals >= 2
  expect calls.has(goal)
  expect calls.all(outpost => calls.count(it => it.square == outpost.square) == 1)
  expect state.call_count() == calls.size

  // No coal is burned at this speed, so all that was handed up is still there.
  expect state.village.coal == 60 + calls.sum(outpost => outpost.supplies.coal)
}

test "the village eats once a day" {
  var state = new_journey()
  expect run(edit state, 120) == [:dawn(2, :enough, 56), :dawn(3, :enough, 52)]
}

// The rule for which the store would refuse this change, or else "".
fn broken_rule<E>(before: State, change: fn(edit State) fails E) -> Text {
  var after = copy before, tx = saved_state.fake_tx("", Moment.epoch())
  change(edit after)
  saved_state.run_rules(before, after, edit tx)
  "{tx.broken_rule?.text() else ""}"
}

test "the store refuses to forget a call, to change the country or to wipe the map" {
  var before = new_journey()
  before.calls.insert((6, 7), Call { day: 1 })
  expect broken_rule(before, (edit state) => state.calls.remove((6, 7)))
    == "a call at an outpost is never forgotten or repeated"
  expect broken_rule(before, (edit state) => { state.country = Country { seed: 2 } })
    == "the country never changes"
  expect broken_rule(before, (edit state) => { state.has_begun = false })
    == "the country never changes"
  expect broken_rule(before, (edit state) => { state.atlas = Atlas.new() })
    == "the map never loses anything"
}

test "the store refuses track that wasn't paid for" {
  var before = new_journey()
  lay_route(edit before, [:up])
  piece = Piece { start: before.railway.railhead(), shape: :straight }
  expect before.country.timber_for(piece) == 1
  expect broken_rule(before, (edit state) => { _ = state.perform(:lay(piece)) }) == ""
  expect broken_rule(before, (edit state) => state.railway.lay(piece)) == "new track is paid for"

  // Nor can one piece be swapped for another.
  expect broken_rule(before, (edit state) => {
    _ = state.railway.take_back()
    state.railway.lay(Piece { start: state.railway.railhead(), shape: :down })
  }) == "new track is paid for"
}

test "the store refuses to let the engine cross a square unnoticed" {
  var before = new_journey()
  before.drive(:slow)
  expect broken_rule(before, (edit state) => { _ = state.tick() }) == ""
  expect broken_rule(before, (edit state) => state.railway.roll(2)) == "the engine skips no square"

  // This jumps over a square, and charts only the one that it ends on.
  expect broken_rule(before, (edit state) => {
    while state.railway.front_square().x < 2 { state.railway.roll(2) }
    state.chart(Square { x: 2, y: 0 })
  }) == "the engine skips no square"
}

test "the store refuses supplies from an outpost that's far off, or already called at" {
  var before = new_journey()
  outpost = before.country.outpost_of(Square { x: 6, y: 0 })
  if each(true, false) {
    lay_route(edit before, [:left, :straight, :straight, :straight, :up, :straight, :straight])
    before.drive(:slow)
    _ = run(edit before, 59)
    expect before.has_called_at(outpost.square)
  }

  // Each kind of supply is tried by itself.
  supplies = each(Supplies { coal: 1 }, Supplies { timber: 3 }, Supplies { food: 1 })
  expect broken_rule(before, (edit state) => {
    _ = state.village.call_at(Outpost { ..outpost, supplies })
  }) == "an outpost gives its supplies once"
}

test "a journey begins only once" {
  var state = new_journey(1)
  state.begin(2)
  expect state.country.seed == 1
}

type Move = lift | pass | lay(Shape) | take_back | stake(Shape) | unstake | drive(Throttle) | tick

test "after any play, the stakes can be laid, and the map has every square that was crossed" (
  seed: u8,
  moves: List<Move>,
) {
  var state = new_journey(seed), crossed = Set<Square>()
  for move in moves {
    (head, end) = (state.railway.railhead(), state.stakes.end(state.railway))
    match move {
      :lift => _ = attempt(edit state, :lift)
      :pass => _ = attempt(edit state, :pass)
      :lay(shape) => _ = attempt(edit state, :lay(Piece { start: head, shape }))
      :take_back => _ = attempt(edit state, :take_back)
      :stake(shape) => _ = attempt(edit state, :stake([Piece { start: end, shape }]))
      :unstake => _ = attempt(edit state, :unstake(1))
      :drive(throttle) => state.drive(throttle)
      :tick => _ = state.tick()
    }

    crossed.add(state.railway.front_square())
  }

  state.drive(:full)
  for piece in copy state.stakes.pieces {
    ahead = state.railway.track[state.railway.front_index()..]
    crossed.extend(ahead.map(laid => laid.piece.start.square))
    _ = run_to_the_end(edit state)
    bring_rails_forward(edit state)
    forage_for(edit state, piece)
    _ = state.perform(:lay(piece))
  }

  expect crossed.all(square => state.atlas.mark_at(square, 0) is not none)
}

test "at full speed, the crew is warned before the brakes go on" {
  var state = new_journey()
  for _ in 0..50 { _ = state.forage() }
  for _ in 0..16 { lay_route(edit state, [next_shape(state)]) }
  state.drive(:full)
  while not state.tick().any(event => event is :track_is_short(_)) {}
  _ = run(edit state, 3)
  expect state.railway.speed == motion.top_speed
}

test "on any track, however the throttle is worked, the crew is warned before the brakes go on" (
  orders: List<Throttle>,
) {
  var state = journey_with_track(each(5..=37)), is_warned = false
  for throttle in orders + List.filled(100, Throttle.full) {
    state.drive(throttle)
    speed = state.railway.speed
    events = state.tick()

    // The engine only slows below its throttle for the end of the track.
    if state.railway.speed < min(speed, throttle.speed) { expect is_warned }
    if events.any(event => event is :track_is_short(_)) { is_warned = true }
  }

  expect is_warned
}

test "at any one throttle, the crew is warned just once, with four to eight rails left" {
  var state = journey_with_track(each(5..=37))
  state.drive(each(Throttle.slow, :half, :full))
  expect run(edit state, 200).filter(event => event is :track_is_short(_))
    is [:track_is_short(4..=8)]
}

// ## Freight

// Puts a crate aboard from nowhere in particular.
fn State.stow(edit self, destination: Square) {
  origin = Square { x: destination.x + 30 + @freight.aboard.size, y: destination.y }
  _ = @freight.load(origin, destination, @ticks)
}

test "crates make speed dearer, and less than a pace's coal counts as none" {
  (crates, speed, coal) = each((2, 8, 12), (3, 8, 0), (4, 7, 0), (5, 6, 4), (6, 5, 12))
  var state = journey_with_track(30)
  for _ in 0..crates { state.stow(Square { x: -500, y: 0 }) }
  state.drive(:full)
  events = run(edit state, 10)
  expect (state.railway.speed, state.village.coal) == (speed, coal)
  expect events.count(event => event is :out_of_coal) == if crates == 2 { 0 } else { 1 }
}

const mallow_cross = Square { x: 6, y: 7 }
const badger_landing = Square { x: 32, y: 8 }

test "an outpost that has been called at takes its crate, and gives nothing more" {
  var state = new_journey()
  _ = travel_to(edit state, badger_landing)
  _ = travel_to(edit state, mallow_cross)
  expect maps.close_view(state, Area.around(badger_landing, 0, 0)).ends_with("\{x}")

  // A scout finds the way, so that it can all be laid before the clock starts.
  var scout = copy state, route = List<Shape>()
  while scout.railway.front_square().distance_to(badger_landing) > 1 {
    _ = steer_for(edit scout, badger_landing)
    route.push(scout.railway.front_piece().shape)
  }

  bring_rails_forward(edit state)
  for _ in 0..100 { _ = state.forage() }
  lay_route(edit state, route)
  _ = state.perform(:load)
  expect maps.close_view(state, Area.around(badger_landing, 0, 0)).ends_with("\{!}")

  state.drive(:half)
  while state.railway.rails_ahead() > 1 { _ = state.tick() }
  before = copy state.village
  expect run(edit state, 10).filter(event => event is not :dawn(..) | :out_of_track)
    == [:delivered("Badger Landing", "Mallow Cross", true, 27), :new_title("talked of")]
  expect (state.village.coal, state.village.timber) == (before.coal, before.timber)
  expect state.village.food <= before.food and state.village.settlers == before.settlers
  expect state.freight.renown == 27
}

test "crates go down after the supplies and before the dawn, on the tick that the engine arrives" {
  var state = new_journey()
  lay_route(edit state, [:left, :straight, :straight, :straight, :up, :straight, :straight])
  state.drive(:slow)
  while state.railway.paces_ahead() > 9 { _ = state.tick() }

  // These are worth 30, 31 and 32, and the next tick is the 90th, 94th and 1st since their loading.
  for loaded_at in [30, 26, 119] {
    state.ticks = loaded_at
    state.stow(mallow_cross)
  }

  sender = state.country.outpost_of(state.freight.aboard[0].origin).name
  state.drive(:full)
  expect state.tick().map(event => reports.news(event)) == [
    "Mallow Cross hands up 11 coal, 10 timber and 18 food. Tam the baker moves in.",
    "Mallow Cross takes its crate from {sender}, on time: 30 renown.",
    "The village is now talked of.",
    "Mallow Cross takes its crate from {sender}, late: 15 renown.",
    "Mallow Cross takes its crate from {sender}, on time: 32 renown.",
    "Day 3 dawns. The village eats, and has 73 food left.",
  ]

  // All three were aboard as the tick began.
  expect state.village.coal == 60 - 10 + 11
}

test "crates stay aboard when settlers leave, and no more are taken on" {
  var state = new_journey()
  _ = travel_to(edit state, mallow_cross)
  for _ in 0..3 {
    _ = state.village.call_at(state.country.outpost_of(mallow_cross))
  }

  state.stow(Square { x: -500, y: 0 })
  _ = state.perform(:load)
  expect reports.freight(state).contains("Crates: 2 of 2.\n1. For ")

  while state.village.population() > 7 { _ = state.tick() }
  expect reports.freight(state).contains("Crates: 2 of 1.\n1. For ")
  expect reports.freight(state).contains("\n2. For Badger Landing")
  _ = travel_to(edit state, Square { x: 8, y: 15 })
  expect state.perform(:load) fails Hitch.no_room
}

test "the store refuses to put a crate back, or to take one that doesn't come aboard" {
  var before = new_journey()
  expect broken_rule(before, (edit state) => state.stow(mallow_cross)) == ""
  expect broken_rule(before, (edit state) => {
    state.stow(mallow_cross)
    _ = state.freight.drop(1)
  }) == "a crate is loaded once"

  before.stow(mallow_cross)
  expect broken_rule(before, (edit state) => { state.freight = Freight.new() })
    == "a crate is loaded once"
}

test "a crew that loads all it can becomes legendary, and hears of each crate and title once" {
  set_time_limit(120s)
  var state = new_journey(each(1..=3)), events = List<Event>(), loads = 0, most_aboard = 0
  while state.freight.renown < 1_000 {
    here = state.railway.front_square()
    sites = state.country.outposts_around(here).map(outpost => outpost.square)
    goal = if state.freight.aboard.size < room_for(state.village.population()) {
      sites.first_where(site => state.freight.is_waiting(site))
        else Square { ..here, x: here.x + 24 }
    } else {
      state.freight.aboard[0].destination
    }

    events.append(travel_to(edit state, goal))
    if attempt(edit state, :load) { loads += 1 }
    most_aboard = max(most_aboard, state.freight.aboard.size)
  }

  earnings =
    events.filter_map(event => if event is :delivered(_, _, _, earned) { earned } else { none })
  expect earnings.sum() == state.freight.renown
  expect earnings.size + state.freight.aboard.size == loads and most_aboard > 1
  expect events.filter(event => event is :new_title(_)) == [
    :new_title("talked of"),
    :new_title("trusted"),
    :new_title("famous"),
    :new_title("legendary"),
  ]
}

// A drop or a delivery chooses among all the crates that were ever loaded.
type Errand = load | drop(u8) | deliver(u8)
type Errands = List<Errand> where it.size <= 12

test "after any play, each crate is listed and dropped by the number of its loading" (
  seed: u8,
  errands: Errands,
) {
  var state = new_journey(seed)
  for _ in 0..20 {
    _ = state.village.call_at(state.country.outpost_of(mallow_cross))
  }

  // The journey as it was just after each loading, and the numbers of the crates that are aboard.
  var loadings = List<State>(), numbers = List<Int>()
  for errand in [Errand.load, :load] + errands {
    match errand {
      :load => {
        sites = state.country.outposts_around(state.railway.front_square())
        site = sites.first_where(it => state.freight.is_waiting(it.square)) else continue
        _ = travel_to(edit state, site.square)
        if attempt(edit state, :load) {
          loadings.push(copy state)
          numbers.push(loadings.size)
        }
      }
      :drop(choice) => {
        number = choice % loadings.size + 1
        plans.do_planned_task(:drop(number), loadings[number - 1], 0, edit state) catch _ {
          expect not numbers.has(number)
        }

        numbers.retain(it => it != number)
      }
      :deliver(choice) =>
        _ = travel_to(edit state, newest(loadings[choice % loadings.size]).destination)
    }

    // Any crate may have been handed down on the way.
    if errand is not :drop(_) {
      numbers.retain(number => state.freight.aboard.has(newest(loadings[number - 1])))
    }

    shown = reports.crate_lines(state, mallow_cross).map(line => "{line.cut(',').0}")
    expect shown
      == numbers.map(n => "{n}. For {reports.address(newest(loadings[n - 1]), state.country)}")
  }
}

fn newest(state: State) -> Crate { state.freight.aboard.last() else panic("no crate is aboard") }

// ## Halts

fn news_of_standing(events: [Event]) -> List<Event> {
  events.filter(event => event is :halted(_) | :stopped | :out_of_track)
}

test "the engine runs to a halt just as it would to the end of a track that stopped there" {
  var short = journey_with_track(each(5..=20)), long = journey_with_track(25)
  last = short.railway.track[short.railway.track.size - 1].piece.start.square
  long.set_halt(last)
  throttle = each(Throttle.slow, :half, :full)
  short.drive(throttle)
  long.drive(throttle)
  for _ in 0..100 {
    expect short.tick().has(:out_of_track) == long.tick().has(:halted(last))
    expect (short.railway.nose, short.village.coal) == (long.railway.nose, long.village.coal)
  }

  expect long.halt is none
}

test "a halt is accepted exactly when plain stop wouldn't carry the engine past it" {
  var state = journey_with_track(25)
  state.drive(:full)
  _ = run(edit state, each(0..12))
  index = state.railway.front_index() + each(1..=5)
  square = state.railway.track[index].piece.start.square

  var braked = copy state
  braked.drive(:stop)
  _ = run(edit braked, 10)
  if braked.railway.front_index() > index {
    expect state.set_halt(square) fails :too_fast
  } else {
    state.set_halt(square)
    expect news_of_standing(run(edit state, 30)) == [:halted(square)]
  }
}

test "a halt outlasts a change of route, and works once track is laid there again" {
  var state = new_journey()
  square = Square { x: 5, y: 0 }
  state.set_halt(square)
  _ = state.perform(:take_back)
  state.drive(:half)
  expect news_of_standing(run(edit state, 30)) == [:out_of_track]
  expect state.halt == square and state.throttle is :half

  lay_route(edit state, [:left, :straight])
  expect news_of_standing(run(edit state, 30)) == [:halted(square)]
}

test "an engine that stands short of the far end hasn't halted, and a party still holds it" {
  var state = new_journey()
  square = Square { x: 2, y: 0 }
  state.drive(:half)
  _ = run(edit state, 3)
  state.drive(:stop)
  state.set_halt(square)
  expect news_of_standing(run(edit state, 10)) == [:stopped]
  expect state.railway.front_square() == square and state.halt == square

  state.drive(:full)
  expect state.tick(is_party_out: true) == [] and state.railway.speed == 0
  expect news_of_standing(run(edit state, 10)) == [:halted(square)]
}

test "a square behind the engine can have a halt if the stakes come round to it again" {
  var state = new_journey()
  for _ in 0..50 { _ = state.forage() }
  lay_route(edit state, [:straight, :straight, :up, :straight, :left, :left])
  lay_route(edit state, [:straight, :straight, :left])
  head = state.railway.railhead()
  _ = state.perform(:stake([Piece { start: head, shape: :straight }]))
  state.drive(:slow)
  while state.railway.front_square() != head.square { _ = state.tick() }
  expect state.set_halt(head.square) fails :not_ahead

  _ = run(edit state, 5)
  state.set_halt(head.square)
  expect news_of_standing(run(edit state, 60)) == [:out_of_track]
  while attempt(edit state, :lift) {}
  lay_route(edit state, [:straight, :left])
  expect news_of_standing(run(edit state, 20)) == [:halted(head.square)]
}

type Order = lift | lay | take_back | stake | drive(Throttle) | stop_at(u8)

test "after any play, the engine has passed no halt, and stays where it's said to have halted" (
  turns: List<(Order, u8)>,
) {
  var state = journey_with_track(8), halted_at: Square? = none
  state.drive(:full)
  for (order, pause) in turns {
    (head, end) = (state.railway.railhead(), state.stakes.end(state.railway))
    match order {
      :lift => _ = attempt(edit state, :lift) and attempt(edit state, :pass)
      :lay => _ = Shape.all.any(shape => attempt(edit state, :lay(Piece { start: head, shape })))
      :take_back => _ = attempt(edit state, :take_back)
      :stake =>
        _ = Shape.all.any(shape => attempt(edit state, :stake([Piece { start: end, shape }])))
      :drive(throttle) => {
        state.drive(throttle)
        if throttle is not :stop { halted_at = none }
      }
      :stop_at(choice) => {
        laid = state.railway.track[state.railway.front_index()..].map(it => it.piece)
        route = laid + state.stakes.pieces
        state.set_halt(route[choice % route.size].start.square) catch _ {}
      }
    }

    for _ in 0..pause % 8 {
      (halt, was) = (state.halt, state.railway.front_square())
      news = news_of_standing(state.tick())
      here = state.railway.front_square()
      if halt == was { expect here == was }
      if state.halt != halt or news.any(event => event is :halted(_)) {
        expect news == [:halted(here)] and halt == here and state.halt is none
        halted_at = here
      }

      if halted_at is some(square) { expect here == square and state.railway.speed == 0 }
    }
  }
}
