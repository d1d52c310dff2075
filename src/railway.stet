// The forty rails and the engine that stands on them. Other modules can't write these fields.
//
// A rail goes round: it's lifted from the rear of the track onto the stern, passed along the deck
// to the bow, and laid at the railhead, which is the front of the track.
part railway_lemmas

import server/store
import ./geometry { Joint, Kind, Piece, Square, joins }
import ./motion { Speed, braking_distance }

pub const rail_count = 40
pub const reach = 4  // How many of the rails at the bow the crew can choose from.
pub const rail_length = 8  // In paces.
pub const engine_length = 3 * rail_length  // From the last wheel to the first.

pub const opening_height = 3
const opening_rails = 8

// Each rail's kind, by its number. Saved journeys depend on this.
const kinds: Str = "SSSSSSSSSCSRCSSRSCSCSSRCSRSCCSSRCSRSCSCS"

pub type Rail = Int where 0 <= it < rail_count

pub fn kind_of(rail: Rail) -> Kind {
  match kinds[rail] {
    'C' => :curve
    'R' => :ramp
    else => :straight
  }
}

pub data Laid {
  rail: Rail,
  piece: Piece,
  // The place at the bow that the rail was taken from, and goes back to. It's the front for the
  // opening track, and in saved rails that don't have one.
  bow_index: Size = 0,
}

pub type Snag =
  | under_a_wheel
  | needed_to_stop
  | nothing_to_pass
  | does_not_join
  | square_taken
  | out_of_reach(Kind)

pub type Railway {
  pub readonly track: List<Laid>,  // From the rear to the railhead.
  pub readonly stern: List<Rail>,  // The first of these was lifted first.
  pub readonly bow: List<Rail>,    // The first of these arrived first.
  pub readonly nose: Int,          // Paces from the rear of the track to the engine's first wheel.
  pub readonly speed: Speed,
}
  // **Every rail is in exactly one place.**
  claim every rail in 0..rail_count {
    @track.count(laid => laid.rail == rail)
        + @stern.count(it => it == rail)
        + @bow.count(it => it == rail)
      == 1
  }
  claim @track.size + @stern.size + @bow.size == rail_count

  // **Every wheel is on the track, and the engine can stop before the track ends.**
  claim engine_length <= @nose <= @track.size * rail_length - braking_distance(@speed)

  // **The track is unbroken,** and no two pieces share a square.
  claim every i in 1..@track.size { joins(@track[i - 1].piece, @track[i].piece.start) }
  // allow(slow-guard): there are only forty rails.
  claim every i in 0..@track.size {
    every j in 0..i { @track[i].piece.start.square != @track[j].piece.start.square }
  }

  // A rail is never bent into another kind.
  claim every laid in @track { laid.piece.shape.kind == kind_of(laid.rail) }

  // Once the rails after it have been taken back, the bow is long enough for a rail's place.
  claim every i in 0..@track.size { @track[i].bow_index <= @bow.size + (@track.size - 1 - i) }

pub Railway is store.Row

// The engine stands at the rear of a straight that runs east, with its front on square 0 0.
pub fn Railway.new() -> Railway {
  claim result.can_retrace()

  track = List.filled_by(opening_rails, i => {
    start = Joint { square: Square { x: i - 2, y: 0 }, heading: :east, height: opening_height }
    Laid { rail: i, piece: Piece { start, shape: :straight } }
  })

  bow = List.filled_by(rail_count - opening_rails, i => Rail(opening_rails + i))
  Railway { track, stern: [], bow, nose: engine_length, speed: 0 }
}

// Where the next piece has to start.
pub fn Railway.railhead(self) -> Joint { @track[@track.size - 1].piece.end() }

pub fn Railway.paces_ahead(self) -> Int { @track.size * rail_length - @nose }

// The place in the track of the rail under the first wheel.
pub fn Railway.front_index(self) -> Int {
  claim result * rail_length < @nose <= (result + 1) * rail_length

  (@nose - 1) / rail_length
}

pub fn Railway.front_piece(self) -> Piece { @track[@front_index()].piece }

// Where the engine is said to be.
pub fn Railway.front_square(self) -> Square {
  // It's the square under the first wheel.
  claim @rail_under(0)?.piece.start.square == result

  @front_piece().start.square
}

// How many rails the engine hasn't reached yet.
pub fn Railway.rails_ahead(self) -> Int { @track.size - 1 - @front_index() }

// Paces from the first wheel to the far end of the rail on this square. It's none if there's no
// rail there, or the first wheel has left it.
pub fn Railway.paces_to(self, square: Square) -> Size? {
  claim (result is none)
    == every i in @front_index()..@track.size { @track[i].piece.start.square != square }
  claim every i in @front_index()..@track.size {
    if @track[i].piece.start.square == square { result == (i + 1) * rail_length - @nose }
  }

  index = try @track.find_where(laid => laid.piece.start.square == square)
  if index < @front_index() { return none }
  (index + 1) * rail_length - @nose
}

// The place in the track of the rail under the last wheel. The rails before it can be lifted.
pub fn Railway.rear_index(self) -> Int { (@nose - engine_length) / rail_length }

// All the rails, in the order in which they come up to be laid.
pub fn Railway.circuit(self) -> List<Rail> { @bow + @stern + @track.map(laid => laid.rail) }

// Returns the place in the queue of the first rail of this kind, if it's within reach.
pub fn find_in_reach(queue: [Rail], kind: Kind) -> Int? {
  queue.first_items(reach).find_where(rail => kind_of(rail) == kind)
}

// The order of the rails once the first one of this kind has gone to the back, if it's in reach.
pub spec fn after_using(queue: [Rail], kind: Kind) -> [Rail]? {
  i = try queue.find_where(rail => kind_of(rail) == kind)
  if i >= reach { return none }
  queue[..i] + queue[i + 1..] + [queue[i]]
}

// Whether each rail of the track, as it's taken back in turn, will be the first of its kind at the
// bow, and in reach. It isn't one of the type's claims, since those have to run when it's loaded.
pub spec fn Railway.can_retrace(self) -> Bool { retraces(@track, @bow) }

spec fn retraces(track: [Laid], bow: [Rail]) -> Bool {
  last = track.last() else return true
  at = last.bow_index
  at < reach
    and at <= bow.size
    and (every i in 0..at { kind_of(bow[i]) != kind_of(last.rail) })
    and retraces(track[..track.size - 1], bow[..at] + [last.rail] + bow[at..])
}

// The rail that's under the engine, this many paces behind its first wheel.
spec fn Railway.rail_under(self, paces: Int) -> Laid? {
  @track.get((@nose - 1 - paces) / rail_length)
}

// Lifts the rearmost rail onto the stern.
pub fn Railway.lift(edit self) -> Rail fails Snag {
  // **No rail is lifted from under a wheel,** and one that the engine has cleared can always be.
  claim every paces in 0..engine_length { @rail_under(paces) == (old self).rail_under(paces) }
  claim succeeds == (old @nose - engine_length >= rail_length)
  claim if succeeds {
    @track == (old @track)[1..] and @stern == old @stern + [result]
  }

  claim if fails { self == old self }
  claim @speed == old @speed and @paces_ahead() == (old self).paces_ahead()

  // **Rails come back in the order they were used.**
  claim @circuit() == (old self).circuit()
  claim if (old self).can_retrace() { @can_retrace() } by {
    retraces_after_lift(old @track, old @bow)
  }

  if @rear_index() == 0 { fail Snag.under_a_wheel }
  rail = @track.remove(0).rail
  @stern.push(rail)
  @nose -= rail_length
  rail
}

// Passes one rail along the deck, from the stern to the bow.
pub fn Railway.pass(edit self) -> Rail fails Snag {
  claim succeeds == (old @stern.size > 0)
  claim if succeeds { @bow == old @bow + [result] }
  claim @circuit() == (old self).circuit()
  claim @track == old @track and @nose == old @nose and @speed == old @speed
  claim if (old self).can_retrace() { @can_retrace() }

  if @stern.is_empty() { fail Snag.nothing_to_pass }
  proof if @can_retrace() { retraces_after_pass(@track, @bow, @stern[0]) }
  rail = @stern.remove(0)
  @bow.push(rail)
  rail
}

// Whether the piece joins the last, its square is free and its kind of rail is in reach.
pub spec fn Railway.accepts(self, piece: Piece) -> Bool {
  joins(@track[@track.size - 1].piece, piece.start)
    and (every laid in @track { laid.piece.start.square != piece.start.square })
    and any i in 0..min(reach, @bow.size) { kind_of(@bow[i]) == piece.shape.kind }
}

pub fn Railway.lay(edit self, piece: Piece) fails Snag {
  // **A piece is accepted only if its position, heading and height join the last.** It's refused
  // for just two other reasons.
  claim succeeds == (old self).accepts(piece)

  // It's made of one of the first four rails at the bow, and the others keep their order.
  claim if succeeds {
    any i in 0..min(reach, old @bow.size) {
      @track == old @track + [Laid { rail: (old @bow)[i], piece, bow_index: i }]
        and @bow == (old @bow)[..i] + (old @bow)[i + 1..]
    }
  }

  // It's the first of its kind, which is the one that a staked route counts on.
  claim if succeeds {
    after_using((old self).circuit(), piece.shape.kind) == @circuit()
  }

  claim if (old self).can_retrace() { @can_retrace() }

  claim @stern == old @stern and @nose == old @nose and @speed == old @speed
  claim if fails { self == old self }

  if piece.start != @railhead() { fail Snag.does_not_join }
  if @track.any(laid => laid.piece.start.square == piece.start.square) { fail Snag.square_taken }
  index = find_in_reach(@bow, piece.shape.kind) else fail Snag.out_of_reach(piece.shape.kind)
  @track.push(Laid { rail: @bow.remove(index), piece, bow_index: index })
}

// Takes back the piece that was laid last, and returns its rail to the place that it came from.
pub fn Railway.take_back(edit self) -> Piece fails Snag {
  claim every paces in 0..engine_length { @rail_under(paces) == (old self).rail_under(paces) }
  claim succeeds == ((old self).paces_ahead() - rail_length >= braking_distance(@speed))
  claim if succeeds {
    last = (old @track)[old @track.size - 1]
    old @track == @track + [last]
      and result == last.piece
      and @bow == (old @bow)[..last.bow_index] + [last.rail] + (old @bow)[last.bow_index..]
  }

  // **Laying the piece again would take the same rail.**
  claim if succeeds and (old self).can_retrace() {
    after_using(@circuit(), result.shape.kind) == (old self).circuit()
  }

  claim if (old self).can_retrace() { @can_retrace() }

  claim @stern == old @stern and @nose == old @nose and @speed == old @speed
  claim if fails { self == old self }

  room = @paces_ahead() - rail_length
  if room < 0 { fail Snag.under_a_wheel }
  if room < braking_distance(@speed) { fail Snag.needed_to_stop }
  laid = @track.remove(@track.size - 1)
  @bow.insert(laid.bow_index, laid.rail)
  laid.piece
}

// Rolls for one tick, as near to the wanted speed as is safe.
pub fn Railway.roll(edit self, wanted: Speed) {
  // **The engine brakes in time.** It keeps the type's claims with no sudden stop.
  claim old @speed - 1 <= @speed <= old @speed + 1 and @nose == old @nose + @speed
  claim @speed <= max(wanted, old @speed - 1)
  claim if wanted > 0 and (old self).paces_ahead() > 0 { @nose > old @nose }
  claim if @speed < min(wanted, old @speed + 1) {
    not motion.can_stop_from(@speed + 1, (old self).paces_ahead())
  }

  claim @track == old @track and @stern == old @stern and @bow == old @bow

  // It rolls onto at most one new rail, so looking once a tick misses no square.
  claim 0 <= @front_index() - (old self).front_index() <= 1

  @speed = motion.next_speed(@speed, wanted, @paces_ahead())
  @nose += @speed
}

// What can happen before the crew begins to take its rails back.
pub type Step = lay(Piece) | lift | pass | roll(Speed)

// Only proofs use this. It takes the steps, skipping any that are refused, and then takes back
// every rail that it laid. It fails if the engine has come to need one of those.
// allow(deep-input): the program never calls this.
pub fn Railway.lay_and_take_back(edit self, steps: [Step]) fails Snag {
  // **Laying rails and taking them all back leaves every rail in the order that it had before.**
  claim if succeeds { @circuit() == (old self).circuit() }

  // The bow is as it was, ahead of any rails that were passed forward. The track has only lost
  // those that were lifted.
  claim if succeeds {
    @bow.size >= old @bow.size and @bow[..old @bow.size] == old @bow
  }

  claim if succeeds {
    @track.size <= old @track.size and @track == (old @track)[old @track.size - @track.size..]
  }

  // If the crew did nothing but lay, all of it can be taken back, and nothing has changed.
  claim if (every step in steps { step is :lay(_) }) { succeeds and self == old self }
  claim terminates

  step = steps.first() else return
  {
    match step {
      :lay(piece) => @lay(piece)
      :lift => _ = @lift()
      :pass => _ = @pass()
      :roll(wanted) => @roll(wanted)
    }
  } catch _ {
    return @lay_and_take_back(steps[1..])
  }

  @lay_and_take_back(steps[1..])
  if step is :lay(_) { _ = @take_back() }
}
