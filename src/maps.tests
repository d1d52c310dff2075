import ./geometry { Shape }
import ./railway { kind_of }

// Lays and rolls over this many rails, bearing north and east, and returns the squares crossed.
fn travel(edit state: State, rails: Int) -> List<Square> {
  var crossed = List<Square>()
  state.drive(:slow)
  for _ in 0..rails {
    while state.railway.rear_index() > 0 {
      _ = state.perform(:lift)
      _ = state.perform(:pass)
    }

    start = state.railway.railhead()
    shape: Shape = match kind_of(state.railway.bow[0]) {
      :straight => :straight
      :curve => if start.heading is :east { :left } else { :right }
      :ramp => if start.height > state.country.ground(start.square).height { :down } else { :up }
    }

    piece = Piece { start, shape }
    while state.village.timber < state.country.timber_for(piece) { _ = state.forage() }
    _ = state.perform(:lay(piece))
    while state.railway.paces_ahead() > 0 or state.railway.speed > 0 { _ = state.tick() }
    crossed.push(start.square)
  }

  crossed
}

test "a long journey is kept square by square, and its map still fits a terminal" {
  var state = State.new()
  state.begin(7)
  crossed = travel(edit state, 3_000)
  expect crossed.all(square => state.atlas.mark_at(square, 0) is not none)
  expect close_view(state, Area.around(crossed[100], 0, 0)).ends_with(" :")

  drawing = journey(state)
  expect drawing.lines().all(line => line.size <= 80) and drawing.lines().size <= 28
  for symbol in ["@@", "SS", "()"] { expect drawing.count(symbol) >= 2 }  // One is in the legend.
}
