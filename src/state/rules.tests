import ./drivers { lay_route, new_journey, run }

// The rule for which the store would refuse this change, or else "".
fn broken_rule<E>(before: State, change: fn(edit State) fails E) -> Text {
  var after = copy before, tx = saved_state.fake_tx("", Moment.epoch())
  change(edit after)
  saved_state.run_rules(before, after, edit tx)
  "{tx.broken_rule?.text() else ""}"
}

test "the store refuses to forget a call, to change the country or to wipe the map" {
  var before = new_journey()
  before.calls.insert((6, 7), Call { day: 1 })
  expect broken_rule(before, (edit state) => state.calls.remove((6, 7)))
    == "a call at an outpost is never forgotten or repeated"
  expect broken_rule(before, (edit state) => { state.country = Country { seed: 2 } })
    == "the country never changes"
  expect broken_rule(before, (edit state) => { state.has_begun = false })
    == "the country never changes"
  expect broken_rule(before, (edit state) => { state.atlas = Atlas.new() })
    == "the map never loses anything"
}

test "the store refuses track that wasn't paid for" {
  var before = new_journey()
  lay_route(edit before, [:up])
  piece = Piece { start: before.railway.railhead(), shape: :straight }
  expect before.country.timber_for(piece) == 1
  expect broken_rule(before, (edit state) => { _ = state.perform(:lay(piece)) }) == ""
  expect broken_rule(before, (edit state) => state.railway.lay(piece)) == "new track is paid for"

  // Nor can one piece be swapped for another.
  expect broken_rule(before, (edit state) => {
    _ = state.railway.take_back()
    state.railway.lay(Piece { start: state.railway.railhead(), shape: :down })
  }) == "new track is paid for"
}

test "the store refuses to let the engine cross a square unnoticed" {
  var before = new_journey()
  before.drive(:slow)
  expect broken_rule(before, (edit state) => { _ = state.tick() }) == ""
  expect broken_rule(before, (edit state) => state.railway.roll(2)) == "the engine skips no square"

  // This jumps over a square, and charts only the one that it ends on.
  expect broken_rule(before, (edit state) => {
    while state.railway.front_square().x < 2 { state.railway.roll(2) }
    state.chart(Square { x: 2, y: 0 })
  }) == "the engine skips no square"
}

test "the store refuses supplies from an outpost that's far off, or already called at" {
  var before = new_journey()
  outpost = before.country.outpost_of(Square { x: 6, y: 0 })
  if each(true, false) {
    lay_route(edit before, [:left, :straight, :straight, :straight, :up, :straight, :straight])
    before.drive(:slow)
    _ = run(edit before, 59)
    expect before.has_called_at(outpost.square)
  }

  // Each kind of supply is tried by itself.
  supplies = each(Supplies { coal: 1 }, Supplies { timber: 3 }, Supplies { food: 1 })
  expect broken_rule(before, (edit state) => {
    _ = state.village.call_at(Outpost { ..outpost, supplies })
  }) == "an outpost gives its supplies once"
}

test "the store refuses to put a crate back, or to take one that doesn't come aboard" {
  var before = new_journey()
  expect broken_rule(before, (edit state) => state.stow(mallow_cross)) == ""
  expect broken_rule(before, (edit state) => {
    state.stow(mallow_cross)
    _ = state.freight.drop(1)
  }) == "a crate is loaded once"

  before.stow(mallow_cross)
  expect broken_rule(before, (edit state) => { state.freight = Freight.new() })
    == "a crate is loaded once"
}
