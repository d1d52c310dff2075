// What `State.perform` claims, by subject. `is_done` says whether the task succeeded.
part of state

// **No work is refused without its reason.** `State.load` makes that claim for loading.
spec fn work_is_refused_for_cause(before: State, task: Task, is_done: Bool) -> Bool {
  match task {
    :lift => is_done == (before.railway.rear_index() > 0)
    :pass => is_done == (before.railway.stern.size > 0)
    :lay(piece) => is_done == before.can_lay(piece)
    :lay_stake(piece) =>
      is_done == (before.stakes.pieces.first() == piece and before.can_lay(piece))
    :take_back => {
      room = before.railway.paces_ahead() - railway.rail_length
      is_done == (room >= motion.braking_distance(before.railway.speed))
    }
    :survey => is_done
    :stake(route) => is_done or not before.stakes.can_add(before.railway, route)
    :unstake(_) => is_done == (before.stakes.pieces.size > 0)
    :load => true
    :drop(number) => is_done == any crate in before.freight.aboard { crate.number == number }
  }
}

// The railway accepts the piece, and the village can pay for it.
spec fn State.can_lay(self, piece: Piece) -> Bool {
  @railway.accepts(piece) and @country.timber_for(piece) <= @village.timber
}

// **No work moves the engine,** touches the throttle or the halt, or leaves it too fast to halt.
spec fn work_leaves_the_engine_alone(before: State, after: State) -> Bool {
  after.railway.speed == before.railway.speed
    and after.railway.front_piece() == before.railway.front_piece()
    and after.throttle == before.throttle
    and after.halt == before.halt
    and if before.can_stop_at_halt() { after.can_stop_at_halt() }
}

// **Only laying and taking back change the order of the rails.** What's laid is the task's piece.
spec fn work_keeps_the_rails_in_order(
  before: State,
  after: State,
  task: Task,
  is_done: Bool,
) -> Bool {
  match task {
    :lay(piece) | :lay_stake(piece) => not is_done or after.railway.track.last()?.piece == piece
    :take_back => true
    else => after.railway.circuit() == before.railway.circuit()
  }
}

// **Laying a piece takes its price in timber.** No other task touches the stores, so taking a piece
// back returns nothing.
spec fn work_costs_only_its_timber(before: State, after: State, task: Task, is_done: Bool) -> Bool {
  after.village.coal == before.village.coal
    and after.village.food == before.village.food
    and after.village.settlers == before.village.settlers
    and identical(after.calls, before.calls)
    and if is_done {
      before.village.timber - after.village.timber == match task {
        :lay(piece) | :lay_stake(piece) => before.country.timber_for(piece)
        else => 0
      }
    }
}

// **The stakes stay sound,** and are only pulled up by `unstake`, or by laying something else.
spec fn work_keeps_the_stakes(before: State, after: State, task: Task) -> Bool {
  (was, now) = (before.stakes.pieces, after.stakes.pieces)
  last_laid = before.railway.track[before.railway.track.size - 1].piece
  if before.has_sound_stakes() and not after.has_sound_stakes() { return false }
  match task {
    :lay(piece) => now == if was.first() == piece { was[1..] } else { [] }
    :lay_stake(piece) => was.first() == piece and now == was[1..]
    :take_back => now == if was.is_empty() { [] } else { [last_laid] + was }
    :stake(route) => now == was + route
    :unstake(count) => now == was[..max(was.size - (count else was.size), 0)]
    else => now == was
  }
}

// **A drop takes just its own crate,** and only loading and dropping touch the freight.
spec fn work_keeps_the_freight(before: State, after: State, task: Task, is_done: Bool) -> Bool {
  was = before.freight.aboard
  if before.has_sound_freight() and not after.has_sound_freight() { return false }
  match task {
    :load => true
    :drop(number) => not is_done or any i, crate in was {
      crate.number == number and after.freight.aboard == was[..i] + was[i + 1..]
    }
    else => identical(after.freight, before.freight)
  }
}
