import ./drivers { attempt, bring_rails_forward, forage_for, new_journey, run_to_the_end }

type Move = lift | pass | lay(Shape) | take_back | stake(Shape) | unstake | drive(Throttle) | tick

test "after any play, the stakes can be laid, and the map has every square that was crossed" (
  seed: u8,
  moves: List<Move>,
) {
  var state = new_journey(seed), crossed = Set<Square>()
  for move in moves {
    (head, end) = (state.railway.railhead(), state.stakes.end(state.railway))
    match move {
      :lift => _ = attempt(edit state, :lift)
      :pass => _ = attempt(edit state, :pass)
      :lay(shape) => _ = attempt(edit state, :lay(Piece { start: head, shape }))
      :take_back => _ = attempt(edit state, :take_back)
      :stake(shape) => _ = attempt(edit state, :stake([Piece { start: end, shape }]))
      :unstake => _ = attempt(edit state, :unstake(1))
      :drive(throttle) => state.drive(throttle)
      :tick => _ = state.tick()
    }

    crossed.add(state.railway.front_square())
  }

  state.drive(:full)
  for piece in copy state.stakes.pieces {
    ahead = state.railway.track[state.railway.front_index()..]
    crossed.extend(ahead.map(laid => laid.piece.start.square))
    _ = run_to_the_end(edit state)
    bring_rails_forward(edit state)
    forage_for(edit state, piece)
    _ = state.perform(:lay(piece))
  }

  expect crossed.all(square => state.atlas.mark_at(square, 0) is not none)
}
