// The saved journey. Each method that edits runs as one change, which is dropped if it fails.
import server/saved_state
import server/store
import ./country { Country }
import ./geometry { Piece }
import ./motion { Throttle }
import ./railway { Railway, kind_of }

const ticks_per_day = 60
const warning_rails = 4  // The crew is warned when only this many are left ahead.

pub type State {
  pub readonly has_begun: Bool = false,
  pub readonly country: Country = Country { seed: 0 },
  pub readonly railway: Railway = Railway.new(),
  pub readonly throttle: Throttle = :stop,
  pub readonly ticks: Size = 0,
  pub readonly distance: Size = 0,  // How many rails the engine has rolled onto.
}

pub State is store.Tables

pub const database = saved_state.Database<State>.new()

pub State is saved_state.Stored {
  // This runs after every change, and nothing is saved if a rule is broken.
  fn rules(before: State, after: State, edit tx: saved_state.Tx) {
    tx.guard_rule(
      "the country never changes",
      not before.has_begun or after.country == before.country,
    )
  }
}

pub fn State.begin(edit self, seed: Int) {
  @has_begun = true
  @country = Country { seed }
}

pub fn State.day(self) -> Int { @ticks / ticks_per_day + 1 }

pub fn State.drive(edit self, throttle: Throttle) { @throttle = throttle }

// ## Work

pub type Task = lift | pass | lay(Piece) | take_back

// Returns a label for the rail that was moved.
pub fn State.perform(edit self, task: Task) -> Text {
  match task {
    :lift => kind_of(@railway.lift()).symbol
    :pass => kind_of(@railway.pass()).symbol
    :lay(piece) => {
      @railway.lay(piece)
      piece.shape.name
    }
    :take_back => @railway.take_back().shape.kind.name
  }
}

// ## Time

pub type Event = track_is_short(rails: Int) | out_of_track | stopped

pub fn State.tick(edit self) -> List<Event> {
  var events = List<Event>()
  @ticks += 1
  @roll(edit events)
  events
}

fn State.roll(edit self, edit events: List<Event>) {
  (old_speed, old_front) = (@railway.speed, @railway.front_index())
  @railway.roll(@throttle.speed)
  if @railway.front_index() > old_front { @enter_square(edit events) }
  if old_speed > 0 and @railway.speed == 0 {
    events.push(if @railway.paces_ahead() == 0 { :out_of_track } else { :stopped })
  }
}

fn State.enter_square(edit self, edit events: List<Event>) {
  @distance += 1
  if @railway.rails_ahead() == warning_rails { events.push(:track_is_short(warning_rails)) }
}
