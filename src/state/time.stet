// A tick: the engine rolls, calls at outposts and hands down crates, and the days pass.
part of state

const warning_rails = 4  // The crew is warned when only this many are left, and sooner at speed.

// Something that happened in a tick, which `reports.news` puts into words.
pub type Event =
  | track_is_short(rails: Int)
  | out_of_track
  | stopped
  | halted(Square)
  | out_of_coal
  | called(outpost: Outpost, has_settler_come: Bool)
  | delivered(to: Text, from: Text, is_on_time: Bool, earned: Size)
  | new_title(Text)
  | dawn(day: Int, meal: Meal, food_left: Size)

pub fn State.tick(edit self, is_party_out: Bool = false) -> List<Event> {
  // These are spelled out in time_specs.stet.
  claim tick_rolls_once(old self, self)
  claim tick_obeys_the_throttle(old self, self, is_party_out)
  claim tick_stops_at_the_halt(old self, self, result)
  claim tick_visits_each_square(old self, self, result)
  claim tick_balances_the_stores(old self, self)
  claim if (old self).has_sound_freight() { tick_delivers_crates(old self, self) }

  // rules.stet asks these of every change.
  claim if (old self).can_stop_at_halt() { @can_stop_at_halt() and heeds_halt(old self, self) }
  claim if (old self).has_sound_freight() { @has_sound_freight() }

  proof nothing_has_arrived(@freight, @railway.front_square(), @ticks + 1)
  var events = List<Event>()
  @ticks += 1
  @roll(if is_party_out { 0 } else { @wanted_speed() }, edit events)
  if @ticks % ticks_per_day == 0 {
    meal = @village.eat()
    events.push(:dawn(@day(), meal, @village.food))
  }

  events
}

fn State.roll(edit self, wanted: Speed, edit events: List<Event>) {
  // A speed that allows for the halt leaves room to stop there.
  claim if (old self).can_stop_at_halt() and wanted <= (old self).wanted_speed() {
    @can_stop_at_halt() and heeds_halt(old self, self)
  }

  (old_speed, old_front) = (@railway.speed, @railway.front_index())
  (had_coal, was_short) = (not @is_out_of_coal(), @is_track_short())
  crates = @freight.aboard.size
  @railway.roll(@village.affordable_speed(old_speed, wanted, crates))
  @village.burn_coal(old_speed, @railway.speed, crates)
  if had_coal and @is_out_of_coal() { events.push(:out_of_coal) }
  if @is_track_short() and not was_short { events.push(:track_is_short(@railway.rails_ahead())) }
  if @railway.front_index() > old_front { @enter_square(edit events) }
  if @railway.speed == 0 and @paces_to_halt() == 0 {
    @drive(:stop)
    events.push(:halted(@railway.front_square()))
  } else if old_speed > 0 and @railway.speed == 0 {
    events.push(if @railway.paces_ahead() == 0 { :out_of_track } else { :stopped })
  }
}

fn State.is_track_short(self) -> Bool {
  @railway.rails_ahead() <= max(warning_rails, @railway.speed)
}

fn State.enter_square(edit self, edit events: List<Event>) {
  claim @has_visited(@railway.front_square())

  @distance += 1
  square = @railway.front_square()
  @chart(square)
  if @country.outpost_beside(square) is some(outpost) and not @has_called_at(outpost.square) {
    @calls.insert((outpost.square.x, outpost.square.y), Call { day: @day() })
    @atlas.mark(outpost.square, :outpost)
    events.push(:called(outpost, @village.call_at(outpost)))
  }

  events.append(events_of(@freight.deliver(square, @ticks), @country))
}

fn events_of(deliveries: [Delivery], country: Country) -> List<Event> {
  claim every event in result { event is :delivered(..) | :new_title(_) }

  var events = List<Event>()
  for delivery in deliveries {
    (to, from) =
      (country.outpost_of(delivery.crate.destination), country.outpost_of(delivery.crate.origin))
    events.push(:delivered(to.name, from.name, delivery.is_on_time, delivery.earned))
    if delivery.new_title is some(title) { events.push(:new_title(title)) }
  }

  events
}
