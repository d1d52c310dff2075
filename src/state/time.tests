import /src/maps
import /src/reports
import ./drivers {
  attempt, bring_rails_forward, journey_with_track, lay_route, new_journey, next_shape, run,
  steer_for, travel_to,
}

// ## The engine

test "coal is burned only to gain speed above slow, and the engine still moves without it" {
  var state = new_journey()
  state.drive(:slow)
  _ = run(edit state, 2)
  expect state.village.coal == 60

  // Each spurt gains one pace, and then gives it up again.
  var events = List<Event>()
  while state.village.coal >= 4 {
    if state.railway.rails_ahead() < 3 { lay_route(edit state, [next_shape(state)]) }
    coal = state.village.coal
    state.drive(:full)
    events.append(run(edit state, 1))
    expect (state.railway.speed, state.village.coal) == (3, coal - 4)
    state.drive(:slow)
    _ = run(edit state, 1)
  }

  expect events.count(event => event is :out_of_coal) == 1
  state.drive(:full)
  _ = run(edit state, 3)
  expect state.railway.speed == 2
}

test "crates make speed dearer, and less than a pace's coal counts as none" {
  (crates, speed, coal) = each((2, 8, 12), (3, 8, 0), (4, 7, 0), (5, 6, 4), (6, 5, 12))
  var state = journey_with_track(30)
  for _ in 0..crates { state.stow(Square { x: -500, y: 0 }) }
  state.drive(:full)
  events = run(edit state, 10)
  expect (state.railway.speed, state.village.coal) == (speed, coal)
  expect events.count(event => event is :out_of_coal) == if crates == 2 { 0 } else { 1 }
}

test "at full speed, the crew is warned before the brakes go on" {
  var state = new_journey()
  for _ in 0..50 { _ = state.forage() }
  for _ in 0..16 { lay_route(edit state, [next_shape(state)]) }
  state.drive(:full)
  while not state.tick().any(event => event is :track_is_short(_)) {}
  _ = run(edit state, 3)
  expect state.railway.speed == motion.top_speed
}

test "on any track, however the throttle is worked, the crew is warned before the brakes go on" (
  orders: List<Throttle>,
) {
  var state = journey_with_track(each(5..=37)), is_warned = false
  for throttle in orders + List.filled(100, Throttle.full) {
    state.drive(throttle)
    speed = state.railway.speed
    events = state.tick()

    // The engine only slows below its throttle for the end of the track.
    if state.railway.speed < min(speed, throttle.speed) { expect is_warned }
    if events.any(event => event is :track_is_short(_)) { is_warned = true }
  }

  expect is_warned
}

test "at any one throttle, the crew is warned just once, with four to eight rails left" {
  var state = journey_with_track(each(5..=37))
  state.drive(each(Throttle.slow, :half, :full))
  expect run(edit state, 200).filter(event => event is :track_is_short(_))
    is [:track_is_short(4..=8)]
}

// ## The village and its supplies

test "the village eats once a day" {
  var state = new_journey()
  expect run(edit state, 120) == [:dawn(2, :enough, 56), :dawn(3, :enough, 52)]
}

test "an outpost gives its supplies once, however long the engine is beside it" {
  var state = new_journey()
  outpost = state.country.outpost_of(Square { x: 6, y: 0 })
  expect outpost.square == Square { x: 6, y: 7 }

  // This passes the outpost's west side, through three of the squares that it's hailed from.
  _ = state.perform(:take_back)
  lay_route(edit state, [
    :left,
    :straight,
    :straight,
    :straight,
    :up,
    :straight,
    :straight,
    :down,
    :straight,
  ])
  state.drive(:slow)
  timber = state.village.timber
  expect run(edit state, 59).filter(event => event is :called(..)) == [:called(outpost, true)]
  expect state.railway.front_square() == Square { x: 5, y: 8 }
  expect state.village.timber == timber + outpost.supplies.timber
  expect state.call_count() == 1
}

test "an engine that keeps coming back to an outpost gets its supplies just the first time" {
  var state = new_journey(each(1..=8))
  goal = state.country.outpost_of(Square { x: each(0, -1), y: each(0, -1) })
  state.drive(:slow)

  var calls = List<Outpost>(), arrivals = 0, was_beside = false
  for _ in 0..300 {
    for event in steer_for(edit state, goal.square) {
      if event is :called(outpost, _) { calls.push(outpost) }
    }

    is_beside = state.railway.front_square().distance_to(goal.square) <= 1
    if is_beside and not was_beside { arrivals += 1 }
    was_beside = is_beside
  }

  expect arrivals >= 2
  expect calls.has(goal)
  expect calls.all(outpost => calls.count(it => it.square == outpost.square) == 1)
  expect state.call_count() == calls.size

  // No coal is burned at this speed, so all that was handed up is still there.
  expect state.village.coal == 60 + calls.sum(outpost => outpost.supplies.coal)
}

// ## Deliveries

test "an outpost that has been called at takes its crate, and gives nothing more" {
  var state = new_journey()
  _ = travel_to(edit state, badger_landing)
  _ = travel_to(edit state, mallow_cross)
  expect maps.close_view(state, Area.around(badger_landing, 0, 0)).ends_with("\{x}")

  // A scout finds the way, so that it can all be laid before the clock starts.
  var scout = copy state, route = List<Shape>()
  while scout.railway.front_square().distance_to(badger_landing) > 1 {
    _ = steer_for(edit scout, badger_landing)
    route.push(scout.railway.front_piece().shape)
  }

  bring_rails_forward(edit state)
  for _ in 0..100 { _ = state.forage() }
  lay_route(edit state, route)
  _ = state.perform(:load)
  expect maps.close_view(state, Area.around(badger_landing, 0, 0)).ends_with("\{!}")

  state.drive(:half)
  while state.railway.rails_ahead() > 1 { _ = state.tick() }
  before = copy state.village
  expect run(edit state, 10).filter(event => event is not :dawn(..) | :out_of_track)
    == [:delivered("Badger Landing", "Mallow Cross", true, 27), :new_title("talked of")]
  expect (state.village.coal, state.village.timber) == (before.coal, before.timber)
  expect state.village.food <= before.food and state.village.settlers == before.settlers
  expect state.freight.renown == 27
}

test "crates go down after the supplies and before the dawn, on the tick that the engine arrives" {
  var state = new_journey()
  lay_route(edit state, [:left, :straight, :straight, :straight, :up, :straight, :straight])
  state.drive(:slow)
  while state.railway.paces_ahead() > 9 { _ = state.tick() }

  // These are worth 30, 31 and 32, and the next tick is the 90th, 94th and 1st since their loading.
  for loaded_at in [30, 26, 119] {
    state.ticks = loaded_at
    state.stow(mallow_cross)
  }

  sender = state.country.outpost_of(state.freight.aboard[0].origin).name
  state.drive(:full)
  expect state.tick().map(event => reports.news(event)) == [
    "Mallow Cross hands up 11 coal, 10 timber and 18 food. Tam the baker moves in.",
    "Mallow Cross takes its crate from {sender}, on time: 30 renown.",
    "The village is now talked of.",
    "Mallow Cross takes its crate from {sender}, late: 15 renown.",
    "Mallow Cross takes its crate from {sender}, on time: 32 renown.",
    "Day 3 dawns. The village eats, and has 73 food left.",
  ]

  // All three were aboard as the tick began.
  expect state.village.coal == 60 - 10 + 11
}

test "a crew that loads all it can becomes legendary, and hears of each crate and title once" {
  set_time_limit(120s)
  var state = new_journey(each(1..=3)), events = List<Event>(), loads = 0, most_aboard = 0
  while state.freight.renown < 1_000 {
    here = state.railway.front_square()
    sites = state.country.outposts_around(here).map(outpost => outpost.square)
    goal = if state.freight.aboard.size < room_for(state.village.population()) {
      sites.first_where(site => state.freight.is_waiting(site))
        else Square { ..here, x: here.x + 24 }
    } else {
      state.freight.aboard[0].destination
    }

    events.append(travel_to(edit state, goal))
    if attempt(edit state, :load) { loads += 1 }
    most_aboard = max(most_aboard, state.freight.aboard.size)
  }

  earnings =
    events.filter_map(event => if event is :delivered(_, _, _, earned) { earned } else { none })
  expect earnings.sum() == state.freight.renown
  expect earnings.size + state.freight.aboard.size == loads and most_aboard > 1
  expect events.filter(event => event is :new_title(_)) == [
    :new_title("talked of"),
    :new_title("trusted"),
    :new_title("famous"),
    :new_title("legendary"),
  ]
}
