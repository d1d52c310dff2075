import ./state/drivers { bring_rails_forward, forage_for, new_journey, next_shape, run_to_the_end }

// Lays and rolls over this many rails, bearing north and east, and returns the squares crossed.
fn travel(edit state: State, rails: Int) -> List<Square> {
  var crossed = List<Square>()
  state.drive(:slow)
  for _ in 0..rails {
    bring_rails_forward(edit state)
    piece = Piece { start: state.railway.railhead(), shape: next_shape(state) }
    forage_for(edit state, piece)
    _ = state.perform(:lay(piece))
    _ = run_to_the_end(edit state)
    crossed.push(piece.start.square)
  }

  crossed
}

test "a long journey is kept square by square, and its map still fits a terminal" {
  var state = new_journey(7)
  crossed = travel(edit state, 3_000)
  expect crossed.all(square => state.atlas.mark_at(square, 0) is not none)
  expect close_view(state, Area.around(crossed[100], 0, 0)).ends_with(" :")

  drawing = journey(state)
  expect drawing.lines().all(line => line.size <= 80) and drawing.lines().size <= 28
  for symbol in ["@@", "SS", "()"] { expect drawing.count(symbol) >= 2 }  // One is in the legend.
}
