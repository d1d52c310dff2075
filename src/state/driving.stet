// The throttle and the halt.
part of state

pub fn State.drive(edit self, throttle: Throttle) {
  // **Plain `stop` clears the halt, and `go` doesn't.**
  claim @throttle == throttle and @halt == if throttle.speed > 0 { old @halt } else { none }

  @throttle = throttle
  if throttle is :stop { @halt = none }
}

pub type BadHalt = not_ahead | too_fast

pub fn State.check_halt(self, square: Square) fails BadHalt {
  if square == @railway.front_square() { fail BadHalt.not_ahead }
  if @railway.paces_to(square) is some(room) {
    if room < motion.braking_distance(@railway.speed) { fail BadHalt.too_fast }
  } else if not @stakes.pieces.any(piece => piece.start.square == square) {
    fail BadHalt.not_ahead
  }
}

pub fn State.set_halt(edit self, square: Square) fails BadHalt {
  // **A halt is set exactly when its square is ahead, and the engine can still stop there.**
  // Nothing else changes, and a refusal changes nothing at all.
  claim succeeds
    == (square != @railway.front_square()
      and if @railway.paces_to(square) is some(room) {
        range_list(0, @railway.speed).sum() <= room
      } else {
        any piece in @stakes.pieces { piece.start.square == square }
      })

  claim identical(self, State { ..old self, halt: if succeeds { square } else { old @halt } })

  @check_halt(square)
  @halt = square
}

// It's none unless a halt is set, and the track leads there.
fn State.paces_to_halt(self) -> Size? { @railway.paces_to(try @halt) }

fn State.wanted_speed(self) -> Speed {
  room = @paces_to_halt() else return @throttle.speed
  min(@throttle.speed, motion.speed_limit(room))
}
