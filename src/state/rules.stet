// What every change to the journey has to obey, including those of commands that are added later.
part of state

pub State is saved_state.Stored {
  // This runs after every change, and nothing is saved if a rule is broken. Each `proved require`
  // shows that no change can break its rule.
  fn rules(before: State, after: State, edit tx: saved_state.Tx) {
    kept_country = tx.keeps_rule("the country never changes", keeps_country(before, after))
    proved require kept_country

    kept_calls = tx.keeps_rule(
      "a call at an outpost is never forgotten or repeated",
      after.calls.all_old_rows(before.calls, _ => false),
    )
    proved require kept_calls

    kept_map = tx.keeps_rule("the map never loses anything", after.atlas.keeps_all_of(before.atlas))
    proved require kept_map

    kept_price = tx.keeps_rule("new track is paid for", pays_for_track(before, after))
    proved require kept_price

    kept_trail = tx.keeps_rule("the engine skips no square", skips_no_square(before, after))
    proved require kept_trail

    kept_supplies =
      tx.keeps_rule("an outpost gives its supplies once", gains_only_what_is_due(before, after))
    proved require kept_supplies

    kept_crates =
      tx.keeps_rule("a crate is loaded once", after.freight.follows_from(before.freight))
    proved require kept_crates

    // These are only proved, and never run.
    if not tx.skips_proof {
      proved require stays_while_stopped(before, after)
      proved require if before.can_stop_at_halt() {
        after.can_stop_at_halt() and heeds_halt(before, after)
      }

      proved require if before.has_sound_stakes() { after.has_sound_stakes() }
      proved require if before.has_sound_freight() { after.has_sound_freight() }
      proved require if before.has_sound_freight() {
        after.freight.keeps_numbers_of(before.freight)
      }

      proof nothing_has_arrived(before.freight, before.railway.front_square(), after.ticks)
      proved require if before.has_sound_freight() { earns_what_is_due(before, after) }
    }
  }
}

// **An engine that stands with its throttle at stop stays where it is.**
spec fn stays_while_stopped(before: State, after: State) -> Bool {
  if before.railway.speed > 0 or before.throttle is not :stop { return true }
  after.railway.speed == 0 and after.railway.front_piece() == before.railway.front_piece()
}

// **If the track leads to the halt, the engine has room to stop there.**
spec fn State.can_stop_at_halt(self) -> Bool {
  room = @paces_to_halt() else return true
  motion.braking_distance(@railway.speed) <= room
}

pub proof fn a_new_journey_has_no_halt() { claim State.new().halt is none }

// **The engine's front never leaves a square that has a halt on it.**
spec fn heeds_halt(before: State, after: State) -> Bool {
  before.halt != before.railway.front_square()
    or after.railway.front_piece() == before.railway.front_piece()
}

// **The stakes join the track, and their rails will be in reach,** and `undo` won't spoil that.
spec fn State.has_sound_stakes(self) -> Bool {
  @stakes.join(@railway) and @stakes.fit(@railway) and @railway.can_retrace()
}

pub proof fn a_new_journey_has_sound_stakes() { claim State.new().has_sound_stakes() }

// **Every crate is in one place, and none is still aboard within a square of its destination.**
spec fn State.has_sound_freight(self) -> Bool { @freight.is_sound(@railway.front_square()) }

pub proof fn a_new_journey_has_sound_freight() { claim State.new().has_sound_freight() }

// **Renown changes by just what's owed to the crates that have reached their destination.**
spec fn earns_what_is_due(before: State, after: State) -> Bool {
  front = after.railway.front_square()
  after.freight.renown
    == before.freight.renown + renown_owed(before.freight.aboard, front, after.ticks)
}

pub proof fn a_new_journey_has_called_nowhere() {
  claim every square: Square { not State.new().has_called_at(square) }
}

fn keeps_country(before: State, after: State) -> Bool {
  not before.has_begun or (after.has_begun and after.country == before.country)
}

// Track can only be added one piece at a time, and the timber goes down by that piece's price.
fn pays_for_track(before: State, after: State) -> Bool {
  (old_track, track) = (before.railway.track, after.railway.track)
  if track.size <= old_track.size {
    return track == old_track[..track.size] or track == old_track[old_track.size - track.size..]
  }

  price = before.country.timber_for(track[track.size - 1].piece)
  track[..track.size - 1] == old_track and after.village.timber == before.village.timber - price
}

// The engine's front stays where it is, or moves on to the next square and visits it.
fn skips_no_square(before: State, after: State) -> Bool {
  (from, to) = (before.railway.front_piece(), after.railway.front_piece())
  to == from or (to.start == from.end() and after.has_visited(to.start.square))
}

// Whether this square is on the map, and any outpost beside it has been called at.
fn State.has_visited(self, square: Square) -> Bool {
  if @country.outpost_beside(square) is some(outpost) and not @has_called_at(outpost.square) {
    return false
  }

  @atlas.mark_at(square, 0) is not none and @atlas.has_seen(square) and @atlas.bounds.has(square)
}

// The stores grow only by a first call's supplies, or by what a standing village can forage. No
// call is ever forgotten, so no outpost has a first call twice.
fn gains_only_what_is_due(before: State, after: State) -> Bool {
  due = supplies_due(before, after)
  foraged = if after.railway.speed == 0 { before.village.population() / 2 } else { 0 }
  after.village.coal - before.village.coal <= due.coal
    and after.village.food - before.village.food <= due.food
    and after.village.timber - before.village.timber <= due.timber + foraged
}

// The outpost beside the engine, if this is the change that recorded a call there.
fn first_call(before: State, after: State) -> Outpost? {
  outpost = try after.country.outpost_beside(after.railway.front_square())
  if before.has_called_at(outpost.square) or not after.has_called_at(outpost.square) { return none }
  outpost
}

fn supplies_due(before: State, after: State) -> Supplies {
  first_call(before, after)?.supplies else Supplies {}
}
