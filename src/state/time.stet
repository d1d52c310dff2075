// A tick: the engine rolls, calls at outposts and hands down crates, and the days pass.
part of state

const warning_rails = 4  // The crew is warned when only this many are left, and sooner at speed.

// Something that happened in a tick, which `reports.news` puts into words.
pub type Event =
  | track_is_short(rails: Int)
  | out_of_track
  | stopped
  | halted(Square)
  | out_of_coal
  | called(outpost: Outpost, has_settler_come: Bool)
  | delivered(to: Text, from: Text, is_on_time: Bool, earned: Size)
  | new_title(Text)
  | dawn(day: Int, meal: Meal, food_left: Size)

pub fn State.tick(edit self, is_party_out: Bool = false) -> List<Event> {
  spec coal_per_pace = 4 + 2 * old @freight.aboard.size
  spec to_halt = (old self).paces_to_halt()
  spec has_halted = to_halt == 0 and old @railway.speed <= 1

  // **A standing engine waits for a foraging party,** whatever the throttle and the track allow.
  claim if is_party_out and old @railway.speed == 0 { @railway == old @railway }

  // The engine rolls once. It always obeys the brakes, and moves if it may, even without coal.
  claim old @railway.speed - 1 <= @railway.speed <= max(@throttle.speed, old @railway.speed - 1)
  claim @railway.speed <= old @railway.speed + 1
    and @railway.nose == old @railway.nose + @railway.speed
  claim if not is_party_out and @throttle is not :stop and (old @railway).paces_ahead() > 0 {
    @railway.speed > 0 or to_halt == 0
  }

  claim @ticks == old @ticks + 1
  claim @railway.track == old @railway.track and @stakes == old @stakes

  // It gains speed up to the throttle's, unless it has no room to, or no coal to go above slow.
  claim if not is_party_out and @railway.speed < min(@throttle.speed, old @railway.speed + 1) {
    not motion.can_stop_from(@railway.speed + 1, (old @railway).paces_ahead())
      or (to_halt is some(room) and not motion.can_stop_from(@railway.speed + 1, room))
      or (old @village.coal < coal_per_pace
        and @railway.speed == old @railway.speed
        and @railway.speed >= 2)
  }

  // **Coming to a stand at the halt closes the throttle and clears the halt.** No other tick does.
  claim @throttle == if has_halted { :stop } else { old @throttle }
  claim @halt == if has_halted { none } else { old @halt }
  claim if (old self).can_stop_at_halt() { @can_stop_at_halt() and heeds_halt(old self, self) }

  // **The crew is told of a halt just when the engine stands there,** in place of other such news.
  claim every square: Square {
    result.has(:halted(square)) == (has_halted and old @halt == square)
  }

  claim if has_halted {
    @railway.speed == 0
      and old @halt == @railway.front_piece().start.square
      and every event in result { event is not :stopped | :out_of_track }
  }

  // **Every square that the engine rolls onto is charted, and its outpost is hailed.**
  claim every i in (old @railway).front_index() + 1..=@railway.front_index() {
    @has_visited(@railway.track[i].piece.start.square)
  }

  claim @distance - old @distance == @railway.front_index() - (old @railway).front_index()

  // **An outpost's supplies come aboard in full at its first call, and at no other time.** Apart
  // from those, coal is burned to gain speed above slow, and the village eats at dawn.
  claim @village.timber == old @village.timber + supplies_due(old self, self).timber
  claim @village.coal
    == old @village.coal
      + supplies_due(old self, self).coal
      - coal_per_pace * max(@railway.speed - max(old @railway.speed, 2), 0)
  claim {
    mouths = if @ticks % 60 == 0 {
      max((old @village).population(), @village.population())
    } else {
      0
    }

    @village.food == max(old @village.food + supplies_due(old self, self).food - mouths, 0)
  }

  // No other call is recorded, and the crew hears of just that one.
  claim every square: Square {
    @has_called_at(square)
      == ((old self).has_called_at(square) or first_call(old self, self)?.square == square)
  }

  claim every outpost: Outpost {
    (first_call(old self, self) == outpost)
      == any event in result { event is :called(called, _) and called == outpost }
  }

  // **Just the crates that are within a square of their destination are handed down and paid for.**
  claim if (old self).has_sound_freight() {
    @freight.aboard == still_traveling(old @freight.aboard, @railway.front_piece().start.square)
      and earns_what_is_due(old self, self)
      and @has_sound_freight()
  }

  proof nothing_has_arrived(@freight, @railway.front_piece().start.square, @ticks + 1)
  var events = List<Event>()
  @ticks += 1
  @roll(if is_party_out { 0 } else { @wanted_speed() }, edit events)
  if @ticks % ticks_per_day == 0 {
    meal = @village.eat()
    events.push(:dawn(@day(), meal, @village.food))
  }

  events
}

fn State.roll(edit self, wanted: Speed, edit events: List<Event>) {
  (old_speed, old_front) = (@railway.speed, @railway.front_index())
  (had_coal, was_short) = (not @is_out_of_coal(), @is_track_short())
  crates = @freight.aboard.size
  @railway.roll(@village.affordable_speed(old_speed, wanted, crates))
  @village.burn_coal(old_speed, @railway.speed, crates)
  if had_coal and @is_out_of_coal() { events.push(:out_of_coal) }
  if @is_track_short() and not was_short { events.push(:track_is_short(@railway.rails_ahead())) }
  if @railway.front_index() > old_front { @enter_square(edit events) }
  if @railway.speed == 0 and @paces_to_halt() == 0 {
    @drive(:stop)
    events.push(:halted(@railway.front_piece().start.square))
  } else if old_speed > 0 and @railway.speed == 0 {
    events.push(if @railway.paces_ahead() == 0 { :out_of_track } else { :stopped })
  }
}

fn State.is_track_short(self) -> Bool {
  @railway.rails_ahead() <= max(warning_rails, @railway.speed)
}

fn State.enter_square(edit self, edit events: List<Event>) {
  claim @has_visited(@railway.front_piece().start.square)

  @distance += 1
  square = @railway.front_piece().start.square
  @chart(square)
  if @country.outpost_beside(square) is some(outpost) and not @has_called_at(outpost.square) {
    @calls.insert((outpost.square.x, outpost.square.y), Call { day: @day() })
    @atlas.mark(outpost.square, :outpost)
    events.push(:called(outpost, @village.call_at(outpost)))
  }

  events.append(events_of(@freight.deliver(square, @ticks), @country))
}

fn events_of(deliveries: [Delivery], country: Country) -> List<Event> {
  claim every event in result { event is :delivered(..) | :new_title(_) }

  var events = List<Event>()
  for delivery in deliveries {
    (to, from) =
      (country.outpost_of(delivery.crate.destination), country.outpost_of(delivery.crate.origin))
    events.push(:delivered(to.name, from.name, delivery.is_on_time, delivery.earned))
    if delivery.new_title is some(title) { events.push(:new_title(title)) }
  }

  events
}
