// Ways to play a journey without a server, which the tests of several modules share.
import /src/geometry { Piece, Shape, Square }
import /src/railway { kind_of }
import /src/state { Event, State, Task }

pub fn new_journey(seed: Int = 1) -> State {
  var state = State.new()
  state.begin(seed)
  state
}

// Sets a standing engine on a track with this many rails ahead, and the throttle closed.
pub fn journey_with_track(rails_ahead: Int) -> State {
  var state = new_journey()
  for _ in 0..100 { _ = state.forage() }
  while state.railway.rails_ahead() < rails_ahead { lay_route(edit state, [next_shape(state)]) }
  state
}

// ## Work

// Tries a task as the server does, where a change that fails is dropped.
pub fn attempt(edit state: State, task: Task) -> Bool {
  var draft = copy state
  _ = draft.perform(task) catch _ { return false }
  state = draft
  true
}

pub fn lay_route(edit state: State, route: [Shape]) {
  for piece in geometry.trace_route(state.railway.railhead(), route) {
    _ = state.perform(:lay(piece))
  }
}

// A way to lay the first rail at the bow that keeps to the east or the north.
pub fn next_shape(state: State) -> Shape {
  head = state.railway.railhead()
  match kind_of(state.railway.bow[0]) {
    :straight => :straight
    :curve => if head.heading is :east { :left } else { :right }
    :ramp => if head.height > state.country.ground(head.square).height { :down } else { :up }
  }
}

// Lifts every rail that the engine has left behind, and passes them all to the bow.
pub fn bring_rails_forward(edit state: State) {
  while state.railway.rear_index() > 0 { _ = state.perform(:lift) }
  while not state.railway.stern.is_empty() { _ = state.perform(:pass) }
}

// Forages until the village can pay for the piece.
pub fn forage_for(edit state: State, piece: Piece) {
  while state.village.timber < state.country.timber_for(piece) { _ = state.forage() }
}

// ## Travel

pub fn run(edit state: State, ticks: Int) -> List<Event> {
  var events = List<Event>()
  for _ in 0..ticks { events.append(state.tick()) }
  events
}

// Ticks until the engine stands at the end of the track, so the throttle has to be open.
pub fn run_to_the_end(edit state: State) -> List<Event> {
  var events = List<Event>()
  while state.railway.paces_ahead() > 0 or state.railway.speed > 0 { events.append(state.tick()) }
  events
}

// Lays whichever piece in reach heads most nearly for the goal, and rolls onto it.
pub fn steer_for(edit state: State, goal: Square) -> List<Event> {
  bring_rails_forward(edit state)
  pieces = Shape.all
    .map(shape => Piece { start: state.railway.railhead(), shape })
    .sorted_by(piece => {
      (square, heading) = (piece.end().square, piece.end().heading)
      (
        (square.x + heading.dx - goal.x).abs() + (square.y + heading.dy - goal.y).abs(),
        state.country.timber_for(piece),
      )
    })

  for piece in pieces {
    forage_for(edit state, piece)
    if attempt(edit state, :lay(piece)) { break }
  }

  run_to_the_end(edit state)
}

pub fn travel_to(edit state: State, goal: Square) -> List<Event> {
  var events = List<Event>()
  state.drive(:slow)
  while state.railway.front_square().distance_to(goal) > 1 {
    events.append(steer_for(edit state, goal))
  }

  events
}
