import ./geometry { Shape }

fn Railway.lay_next(edit self, shape: Shape) { @lay(Piece { start: @railhead(), shape }) }

fn Railway.roll_to_the_end(edit self) {
  while @paces_ahead() > 0 or @speed > 0 { @roll(motion.top_speed) }
}

test "there are 24 straights, 10 curves and 6 ramps" {
  rails = Railway.new().circuit()
  expect Kind.all.map(kind => rails.count(rail => kind_of(rail) == kind)) == [24, 10, 6]
}

test "a rail can be lifted only once the last wheel has left it" {
  var railway = Railway.new()
  for _ in 0..rail_length {
    expect railway.lift() fails :under_a_wheel
    railway.roll(1)
  }

  expect railway.lift() == 0
  expect railway.lift() fails :under_a_wheel
  expect railway.pass() == 0
  expect railway.pass() fails :nothing_to_pass
  expect railway.bow.last() == 0
}

test "a piece is refused if its position, heading or height is off" {
  var railway = Railway.new()
  head = railway.railhead()
  start = each(
    Joint { ..head, square: Square { x: head.square.x + 1, y: head.square.y } },
    Joint { ..head, square: Square { x: head.square.x, y: head.square.y - 1 } },
    Joint { ..head, heading: :north },
    Joint { ..head, height: head.height + 1 },
  )
  expect railway.lay(Piece { start, shape: :straight }) fails :does_not_join
}

test "only the first four rails at the bow can be laid" {
  var railway = Railway.new()
  railway.lay_next(:up)
  expect railway.lay_next(:down) fails :out_of_reach(:ramp)
  for _ in 0..3 { railway.lay_next(:straight) }
  railway.lay_next(:down)
}

test "a loop can't close until its first rail has been lifted" {
  var railway = Railway.new()
  for shape in [Shape.straight, :straight, :up, :straight, :left, :left] { railway.lay_next(shape) }
  for shape in [Shape.straight, :straight, :left] { railway.lay_next(shape) }
  expect railway.lay_next(:straight) fails :square_taken

  railway.roll_to_the_end()
  while railway.rear_index() > 0 { _ = railway.lift() }
  railway.lay_next(:straight)
}

test "a rail that the engine needs can't be taken back" {
  var railway = Railway.new()
  for _ in 0..6 { railway.roll(motion.top_speed) }
  expect railway.take_back() fails :needed_to_stop

  railway.roll_to_the_end()
  expect railway.take_back() fails :under_a_wheel
  railway.lay_next(:left)
  expect railway.take_back().shape == :left
}

type Move = lift | pass | lay(Shape) | take_back | roll(Speed)

test "whatever the crew has done, the journey can go on" (moves: List<Move>) {
  var railway = Railway.new()
  for move in moves {
    {
      match move {
        :lift => _ = railway.lift()
        :pass => _ = railway.pass()
        :lay(shape) => railway.lay_next(shape)
        :take_back => _ = railway.take_back()
        :roll(wanted) => railway.roll(wanted)
      }
    } catch _ {}
  }

  railway.roll_to_the_end()
  while railway.rear_index() > 0 { _ = railway.lift() }
  while not railway.stern.is_empty() { _ = railway.pass() }
  railway.lay_next(
    Shape.all.first_where(shape => shape.kind == kind_of(railway.bow[0]))
      else panic("each kind has a shape")
  )
}

test "undo gives back the bow from before that rail was laid, and then what was passed since" (
  moves: List<Move>,
) {
  // For each rail that this crew has laid, the bow as it would be had they not laid it.
  var railway = Railway.new(), bows = List<List<Rail>>()
  for move in moves {
    before = copy railway
    {
      match move {
        :lift => _ = railway.lift()
        :pass => {
          rail = railway.pass()
          for edit bow in bows { bow.push(rail) }
        }
        :lay(shape) => {
          railway.lay_next(shape)
          bows.push(before.bow)
        }
        :take_back => {
          piece = railway.take_back()
          rail = before.track[before.track.size - 1].rail
          expect railway.bow == (bows.pop() else ([rail] + before.bow))

          // The same piece takes the same rail again, which a staked route relies on.
          var again = copy railway
          expect again.lay(piece) succeeds
          expect again.circuit() == before.circuit()
        }
        :roll(wanted) => railway.roll(wanted)
      }
    } catch _ {}
  }
}
