// The saved journey. Each method that edits runs as one change, which is dropped if it fails.
part state_rules

import server/saved_state
import server/store
import ./atlas { Atlas }
import ./country { Country, Outpost, Supplies }
import ./freight {
  Crate, Delivery, Freight, Hitch, nothing_has_arrived, renown_owed, room_for, still_traveling,
}
import ./geometry { Area, Kind, Piece, Shape, Square }
import ./motion { Speed, Throttle }
import ./notices { Noticeboard }
import ./railway { Rail, Railway }
import ./stakes { BadRoute, Stakes }
import ./village { Meal, Village }

const ticks_per_day = 60
const sight = 4          // How many squares the village can see from the engine.
const warning_rails = 4  // The crew is warned when only this many are left, and sooner at speed.

data Call { day: Int }

pub type State {
  pub readonly has_begun: Bool = false,
  pub readonly country: Country = Country { seed: 0 },
  pub readonly railway: Railway = Railway.new(),
  pub readonly village: Village = Village.new(),
  pub readonly stakes: Stakes = Stakes.new(),
  pub readonly atlas: Atlas = Atlas.new(),
  pub readonly freight: Freight = Freight.new(),
  pub readonly throttle: Throttle = :stop,
  pub readonly halt: Square? = none,  // Where the engine is to stop. The route may have left it.
  pub readonly ticks: Size = 0,
  pub readonly distance: Size = 0,  // How many rails the engine has rolled onto.
  calls: store.Table<(Int, Int), Call> = store.Table(),  // By the outpost's square.
  pub noticeboard: Noticeboard = Noticeboard.new(),
}

pub State is store.Tables

pub const database = saved_state.Database<State>.new()

pub fn State.new() -> State { State {} }

// Does nothing to a journey that has already begun.
pub fn State.begin(edit self, seed: Int) {
  if @has_begun { return }
  @has_begun = true
  @country = Country { seed }
  @chart(@railway.front_piece().start.square)
  @survey()
}

pub fn State.number_older_crates(edit self) { @freight.number_older_crates() }

// The squares that a close view shows.
pub fn view_around(center: Square) -> Area { Area.around(center, 11, 7) }

pub fn State.survey_area(self) -> Area { view_around(@stakes.end(@railway).square) }

fn State.survey(edit self) { @atlas.uncover(@survey_area()) }

fn State.chart(edit self, square: Square) {
  @atlas.mark(square, :trail)
  @atlas.uncover(Area.around(square, sight, sight))
}

pub fn State.day(self) -> Int { @ticks / ticks_per_day + 1 }

pub fn State.has_called_at(self, square: Square) -> Bool { @calls.has((square.x, square.y)) }

pub fn State.call_count(self) -> Int { @calls.size() }

// ## Driving

pub fn State.drive(edit self, throttle: Throttle) {
  // **Plain `stop` clears the halt, and `go` doesn't.**
  claim @throttle == throttle and @halt == if throttle.speed > 0 { old @halt } else { none }

  @throttle = throttle
  if throttle is :stop { @halt = none }
}

pub type BadHalt = not_ahead | too_fast

pub fn State.check_halt(self, square: Square) fails BadHalt {
  if square == @railway.front_piece().start.square { fail BadHalt.not_ahead }
  if @railway.paces_to(square) is some(room) {
    if room < motion.braking_distance(@railway.speed) { fail BadHalt.too_fast }
  } else if not @stakes.pieces.any(piece => piece.start.square == square) {
    fail BadHalt.not_ahead
  }
}

pub fn State.set_halt(edit self, square: Square) fails BadHalt {
  // **A halt is set exactly when its square is ahead, and the engine can still stop there.**
  // Nothing else changes, and a refusal changes nothing at all.
  claim succeeds
    == (square != @railway.front_piece().start.square
      and if @railway.paces_to(square) is some(room) {
        range_list(0, @railway.speed).sum() <= room
      } else {
        any piece in @stakes.pieces { piece.start.square == square }
      })

  claim identical(self, State { ..old self, halt: if succeeds { square } else { old @halt } })

  @check_halt(square)
  @halt = square
}

// It's none unless a halt is set, and the track leads there.
fn State.paces_to_halt(self) -> Size? { @railway.paces_to(try @halt) }

fn State.wanted_speed(self) -> Speed {
  room = @paces_to_halt() else return @throttle.speed
  min(@throttle.speed, motion.speed_limit(room))
}

// ## Work

pub type Task =
  | lift
  | pass
  | lay(Piece)
  | lay_stake(Piece)  // It's refused unless this piece is still the one that's staked next.
  | take_back
  | survey
  | stake(List<Piece>)
  | unstake(Size?)  // With no count, it's for all of them.
  | load
  | drop(number: Int)

// What a task did, which `reports.work` puts into words.
pub type Deed =
  | lifted(Rail)
  | passed(Rail)
  | laid(shape: Shape, timber: Size, has_left_stakes: Bool)
  | took_back(Kind)
  | surveyed
  | staked(pieces: Size)
  | pulled_up(stakes: Size)
  | loaded(Crate)
  | dropped(Crate)

pub fn State.perform(edit self, task: Task, party_leader: Text? = none) -> Deed {
  // **Laying a piece takes its price in timber.** No other task touches the stores, so taking a
  // piece back returns nothing.
  claim if succeeds {
    @village.timber - old @village.timber == match task {
      :lay(piece) | :lay_stake(piece) => -(old @country).timber_for(piece)
      else => 0
    }
  }

  claim @village.coal == old @village.coal and @village.food == old @village.food
  claim @village.settlers == old @village.settlers and identical(@calls, old @calls)

  // No work moves the engine, and only laying and taking back change the order of the rails.
  claim @railway.speed == old @railway.speed
    and @railway.front_piece() == (old @railway).front_piece()
  claim if task is not :lay(_) | :lay_stake(_) | :take_back {
    @railway.circuit() == (old @railway).circuit()
  }

  // No work touches the throttle or the halt, or leaves the engine too fast for the halt.
  claim @throttle == old @throttle and @halt == old @halt
  claim if (old self).can_stop_at_halt() { @can_stop_at_halt() }

  // A piece is laid exactly when the railway accepts it and the village can pay for it.
  claim if task is :lay(piece) | :lay_stake(piece) and succeeds {
    (old @railway).accepts(piece) and @railway.track.last()?.piece == piece
  }

  claim if task is :lay(piece) and (old @railway).accepts(piece) {
    succeeds == ((old @country).timber_for(piece) <= old @village.timber)
  }

  // Along the stakes, it also has to be the one that's staked next.
  claim if task is :lay_stake(piece) and (old @railway).accepts(piece) {
    succeeds
      == ((old @stakes.pieces).first() == piece
        and (old @country).timber_for(piece) <= old @village.timber)
  }

  // No other work is refused without its reason.
  claim if task is :lift { succeeds == ((old @railway).rear_index() > 0) }
  claim if task is :pass { succeeds == (old @railway.stern.size > 0) }
  claim if task is :take_back {
    succeeds
      == ((old @railway).paces_ahead() - railway.rail_length
        >= motion.braking_distance(old @railway.speed))
  }

  claim if task is :survey { succeeds }
  claim if task is :unstake(_) { succeeds == (old @stakes.pieces.size > 0) }
  claim if task is :stake(route) and (old @stakes).can_add(old @railway, route) { succeeds }

  // The stakes stay sound, and are only pulled up by `unstake`, or by laying something else.
  claim if succeeds and (old self).has_sound_stakes() { @has_sound_stakes() }
  claim if succeeds {
    was = old @stakes.pieces
    last_laid = (old @railway.track)[old @railway.track.size - 1].piece
    match task {
      :lay(piece) => @stakes.pieces == if was.first() == piece { was[1..] } else { [] }
      :lay_stake(piece) => was.first() == piece and @stakes.pieces == was[1..]
      :take_back => @stakes.pieces == if was.is_empty() { [] } else { [last_laid] + was }
      :stake(route) => @stakes.pieces == was + route
      :unstake(count) => @stakes.pieces == was[..max(was.size - (count else was.size), 0)]
      else => @stakes.pieces == was
    }
  }

  // A drop takes just its own crate, and only loading and dropping touch the freight.
  claim if task is :drop(number) {
    was = old @freight.aboard
    if succeeds {
      any i, crate in was {
        crate.number == number and @freight.aboard == was[..i] + was[i + 1..]
      }
    } else {
      every crate in was { crate.number != number }
    }
  }

  claim if task is not :load | :drop(_) { identical(@freight, old @freight) }
  claim if (old self).has_sound_freight() { @has_sound_freight() }

  match task {
    :lift => :lifted(@railway.lift())
    :pass => :passed(@railway.pass())
    :lay_stake(piece) if @stakes.pieces.first() != piece => fail BadRoute.stakes_changed
    :lay(piece) | :lay_stake(piece) => {
      @railway.lay(piece)
      timber = @country.timber_for(piece)
      @village.spend_timber(timber)
      was_on_stakes = @stakes.follow(piece)
      :laid(piece.shape, timber, has_left_stakes: not was_on_stakes)
    }
    :take_back => {
      piece = @railway.take_back()
      @stakes.retreat(piece)
      :took_back(piece.shape.kind)
    }
    :survey => {
      @survey()
      :surveyed
    }
    :stake(route) => {
      @stakes.extend(@railway, route)
      @survey()
      :staked(route.size)
    }
    :unstake(count) => :pulled_up(@stakes.pull_up(count else @stakes.pieces.size))
    :load => :loaded(@load(party_leader))
    :drop(number) => :dropped(@drop(number))
  }
}

fn State.load(edit self, party_leader: Text?) -> Crate {
  // **A crate is loaded exactly when none of the refusals applies,** and its clock starts then.
  spec here = (old @country).outpost_beside((old @railway).front_piece().start.square)?.square
  claim succeeds
    == (old @railway.speed == 0
      and here is some(origin)
      and (old @freight).is_waiting(origin)
      and party_leader is none
      and 4 * (old @freight.aboard.size + 1) <= (old @village).population())
  claim if succeeds {
    here is some(origin)
      and @freight.last_number == old @freight.last_number + 1
      and @freight.aboard
        == old @freight.aboard + [
          Crate {
            origin,
            destination: @country.crate_destination(origin),
            loaded_at: @ticks,
            number: @freight.last_number,
          },
        ]
  }

  claim identical(self, State { ..old self, freight: @freight })
  claim if (old self).has_sound_freight() { @has_sound_freight() }

  if @railway.speed > 0 { fail StillRolling {} }
  outpost = @country.outpost_beside(@railway.front_piece().start.square) else fail Hitch.no_outpost
  origin = outpost.square
  if not @freight.is_waiting(origin) { fail Hitch.no_crate_left(outpost.name) }
  if party_leader is some(leader) { fail Hitch.villagers_out(leader) }
  if @freight.aboard.size >= room_for(@village.population()) { fail Hitch.no_room }
  @freight.load(origin, @country.crate_destination(origin), @ticks)
}

fn State.drop(edit self, number: Int) -> Crate {
  claim identical(self, State { ..old self, freight: @freight })
  claim if (old self).has_sound_freight() { @has_sound_freight() }

  @freight.drop(number)
}

pub data StillRolling {}

// Returns how much timber the villagers brought in.
pub fn State.forage(edit self) -> Size fails StillRolling {
  // **Foraging brings one timber for every two villagers,** unless the engine is rolling.
  claim succeeds == (old @railway.speed == 0)
  claim if succeeds {
    result == (old @village).population() / 2 and @village.timber == old @village.timber + result
  }

  // It changes nothing else.
  claim @village.coal == old @village.coal and @village.food == old @village.food
  claim @village.settlers == old @village.settlers
  claim identical(self, State { ..old self, village: @village })

  if @railway.speed > 0 { fail StillRolling {} }
  @village.forage()
}

// ## Time

pub type Event =
  | track_is_short(rails: Int)
  | out_of_track
  | stopped
  | halted(Square)
  | out_of_coal
  | called(outpost: Outpost, has_settler_come: Bool)
  | delivered(to: Text, from: Text, is_on_time: Bool, earned: Size)
  | new_title(Text)
  | dawn(day: Int, meal: Meal, food_left: Size)

pub fn State.tick(edit self, is_party_out: Bool = false) -> List<Event> {
  spec coal_per_pace = 4 + 2 * old @freight.aboard.size
  spec to_halt = (old self).paces_to_halt()
  spec has_halted = to_halt == 0 and old @railway.speed <= 1

  // **A standing engine waits for a foraging party,** whatever the throttle and the track allow.
  claim if is_party_out and old @railway.speed == 0 { @railway == old @railway }

  // The engine rolls once. It always obeys the brakes, and moves if it may, even without coal.
  claim old @railway.speed - 1 <= @railway.speed <= max(@throttle.speed, old @railway.speed - 1)
  claim @railway.speed <= old @railway.speed + 1
    and @railway.nose == old @railway.nose + @railway.speed
  claim if not is_party_out and @throttle is not :stop and (old @railway).paces_ahead() > 0 {
    @railway.speed > 0 or to_halt == 0
  }

  claim @ticks == old @ticks + 1
  claim @railway.track == old @railway.track and @stakes == old @stakes

  // It gains speed up to the throttle's, unless it has no room to, or no coal to go above slow.
  claim if not is_party_out and @railway.speed < min(@throttle.speed, old @railway.speed + 1) {
    not motion.can_stop_from(@railway.speed + 1, (old @railway).paces_ahead())
      or (to_halt is some(room) and not motion.can_stop_from(@railway.speed + 1, room))
      or (old @village.coal < coal_per_pace
        and @railway.speed == old @railway.speed
        and @railway.speed >= 2)
  }

  // **Coming to a stand at the halt closes the throttle and clears the halt.** No other tick does.
  claim @throttle == if has_halted { :stop } else { old @throttle }
  claim @halt == if has_halted { none } else { old @halt }
  claim if (old self).can_stop_at_halt() { @can_stop_at_halt() and heeds_halt(old self, self) }

  // **The crew is told of a halt just when the engine stands there,** in place of other such news.
  claim every square: Square {
    result.has(:halted(square)) == (has_halted and old @halt == square)
  }

  claim if has_halted {
    @railway.speed == 0
      and old @halt == @railway.front_piece().start.square
      and every event in result { event is not :stopped | :out_of_track }
  }

  // **Every square that the engine rolls onto is charted, and its outpost is hailed.**
  claim every i in (old @railway).front_index() + 1..=@railway.front_index() {
    @has_visited(@railway.track[i].piece.start.square)
  }

  claim @distance - old @distance == @railway.front_index() - (old @railway).front_index()

  // **An outpost's supplies come aboard in full at its first call, and at no other time.** Apart
  // from those, coal is burned to gain speed above slow, and the village eats at dawn.
  claim @village.timber == old @village.timber + supplies_due(old self, self).timber
  claim @village.coal
    == old @village.coal
      + supplies_due(old self, self).coal
      - coal_per_pace * max(@railway.speed - max(old @railway.speed, 2), 0)
  claim {
    mouths = if @ticks % 60 == 0 {
      max((old @village).population(), @village.population())
    } else {
      0
    }

    @village.food == max(old @village.food + supplies_due(old self, self).food - mouths, 0)
  }

  // No other call is recorded, and the crew hears of just that one.
  claim every square: Square {
    @has_called_at(square)
      == ((old self).has_called_at(square) or first_call(old self, self)?.square == square)
  }

  claim every outpost: Outpost {
    (first_call(old self, self) == outpost)
      == any event in result { event is :called(called, _) and called == outpost }
  }

  // **Just the crates that are within a square of their destination are handed down and paid for.**
  claim if (old self).has_sound_freight() {
    @freight.aboard == still_traveling(old @freight.aboard, @railway.front_piece().start.square)
      and earns_what_is_due(old self, self)
      and @has_sound_freight()
  }

  proof nothing_has_arrived(@freight, @railway.front_piece().start.square, @ticks + 1)
  var events = List<Event>()
  @ticks += 1
  @roll(if is_party_out { 0 } else { @wanted_speed() }, edit events)
  if @ticks % ticks_per_day == 0 {
    meal = @village.eat()
    events.push(:dawn(@day(), meal, @village.food))
  }

  events
}

fn State.roll(edit self, wanted: Speed, edit events: List<Event>) {
  (old_speed, old_front) = (@railway.speed, @railway.front_index())
  (had_coal, was_short) = (not @is_out_of_coal(), @is_track_short())
  crates = @freight.aboard.size
  @railway.roll(@village.affordable_speed(old_speed, wanted, crates))
  @village.burn_coal(old_speed, @railway.speed, crates)
  if had_coal and @is_out_of_coal() { events.push(:out_of_coal) }
  if @is_track_short() and not was_short { events.push(:track_is_short(@railway.rails_ahead())) }
  if @railway.front_index() > old_front { @enter_square(edit events) }
  if @railway.speed == 0 and @paces_to_halt() == 0 {
    @drive(:stop)
    events.push(:halted(@railway.front_piece().start.square))
  } else if old_speed > 0 and @railway.speed == 0 {
    events.push(if @railway.paces_ahead() == 0 { :out_of_track } else { :stopped })
  }
}

pub fn State.is_out_of_coal(self) -> Bool { @village.is_out_of_coal(@freight.aboard.size) }

fn State.is_track_short(self) -> Bool {
  @railway.rails_ahead() <= max(warning_rails, @railway.speed)
}

fn State.enter_square(edit self, edit events: List<Event>) {
  claim @has_visited(@railway.front_piece().start.square)

  @distance += 1
  square = @railway.front_piece().start.square
  @chart(square)
  if @country.outpost_beside(square) is some(outpost) and not @has_called_at(outpost.square) {
    @calls.insert((outpost.square.x, outpost.square.y), Call { day: @day() })
    @atlas.mark(outpost.square, :outpost)
    events.push(:called(outpost, @village.call_at(outpost)))
  }

  events.append(news_of(@freight.deliver(square, @ticks), @country))
}

fn news_of(deliveries: [Delivery], country: Country) -> List<Event> {
  claim every event in result { event is :delivered(..) | :new_title(_) }

  var events = List<Event>()
  for delivery in deliveries {
    (to, from) =
      (country.outpost_of(delivery.crate.destination), country.outpost_of(delivery.crate.origin))
    events.push(:delivered(to.name, from.name, delivery.is_on_time, delivery.earned))
    if delivery.new_title is some(title) { events.push(:new_title(title)) }
  }

  events
}
