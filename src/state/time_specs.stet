// What `State.tick` claims, by subject.
part of state

// ## The engine

// **A second passes and the engine rolls once,** on the same track and stakes.
spec fn tick_rolls_once(before: State, after: State) -> Bool {
  after.ticks == before.ticks + 1
    and after.railway.nose == before.railway.nose + after.railway.speed
    and after.distance - before.distance
      == after.railway.front_index() - before.railway.front_index()
    and after.railway.track == before.railway.track
    and after.stakes == before.stakes
}

// **The speed goes a pace toward the throttle's.** The engine always obeys the brakes, waits for a
// foraging party if it's standing, and otherwise moves if it may, even without coal.
spec fn tick_obeys_the_throttle(before: State, after: State, is_party_out: Bool) -> Bool {
  (was, speed, ordered) = (before.railway.speed, after.railway.speed, after.throttle.speed)
  if not (was - 1 <= speed <= min(was + 1, max(ordered, was - 1))) { return false }
  if is_party_out { return was > 0 or after.railway == before.railway }

  may_move =
    after.throttle is not :stop and before.railway.paces_ahead() > 0 and before.paces_to_halt() != 0
  (speed > 0 or not may_move) and (speed >= min(ordered, was + 1) or before.is_held_to(speed))
}

// There's no room to stop from a higher speed than this, or no coal to gain one above slow.
spec fn State.is_held_to(self, speed: Int) -> Bool {
  not motion.can_stop_from(speed + 1, @railway.paces_ahead())
    or (@paces_to_halt() is some(room) and not motion.can_stop_from(speed + 1, room))
    or (@village.coal < @coal_per_pace() and speed == @railway.speed and speed >= 2)
}

// **Coming to a stand at the halt closes the throttle and clears the halt,** and the crew is told
// so in place of any other news of standing. No other tick does any of that.
spec fn tick_stops_at_the_halt(before: State, after: State, events: [Event]) -> Bool {
  has_halted = before.paces_to_halt() == 0 and before.railway.speed <= 1
  (after.throttle == if has_halted { :stop } else { before.throttle })
    and (after.halt == if has_halted { none } else { before.halt })
    and (every square: Square {
      events.has(:halted(square)) == (has_halted and before.halt == square)
    })
    and if has_halted {
      after.railway.speed == 0
        and before.halt == after.railway.front_square()
        and every event in events { event is not :stopped | :out_of_track }
    }
}

// ## The outposts and the village

// **Every square that the engine rolls onto is charted, and its outpost is hailed.** No other call
// is recorded, and the crew hears of just that one.
spec fn tick_visits_each_square(before: State, after: State, events: [Event]) -> Bool {
  call = first_call(before, after)
  (every i in before.railway.front_index() + 1..=after.railway.front_index() {
    after.has_visited(after.railway.track[i].piece.start.square)
  })
    and (every square: Square {
      after.has_called_at(square) == (before.has_called_at(square) or call?.square == square)
    })
    and every outpost: Outpost {
      (call == outpost) == any event in events { event is :called(called, _) and called == outpost }
    }
}

// **An outpost's supplies come aboard in full at its first call, and at no other time.** Apart from
// those, coal is burned to gain speed above slow, and the village eats at dawn.
spec fn tick_balances_the_stores(before: State, after: State) -> Bool {
  (was, now, due) = (before.village, after.village, supplies_due(before, after))
  paces_gained = max(after.railway.speed - max(before.railway.speed, 2), 0)
  mouths = if after.ticks % 60 == 0 { max(was.population(), now.population()) } else { 0 }
  now.timber == was.timber + due.timber
    and now.coal == was.coal + due.coal - before.coal_per_pace() * paces_gained
    and now.food == max(was.food + due.food - mouths, 0)
}

spec fn State.coal_per_pace(self) -> Int { 4 + 2 * @freight.aboard.size }

// **Just the crates that are within a square of their destination are handed down and paid for.**
spec fn tick_delivers_crates(before: State, after: State) -> Bool {
  after.freight.aboard == still_traveling(before.freight.aboard, after.railway.front_square())
    and earns_what_is_due(before, after)
}
