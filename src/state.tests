// Each part of the state has its tests beside it, and they can all use what's declared here.
import ./state/drivers { new_journey }

const mallow_cross = Square { x: 6, y: 7 }
const badger_landing = Square { x: 32, y: 8 }

// Puts a crate aboard from nowhere in particular.
fn State.stow(edit self, destination: Square) {
  origin = Square { x: destination.x + 30 + @freight.aboard.size, y: destination.y }
  _ = @freight.load(origin, destination, @ticks)
}

test "a journey begins only once" {
  var state = new_journey(1)
  state.begin(2)
  expect state.country.seed == 1
}
