// The saved journey. Each method that edits runs as one change, which is dropped if it fails.
part state/driving, state/foraging, state/loading, state/time, state/work
part state/rules, state/time_specs, state/work_specs

import server/saved_state
import server/store
import ./atlas { Atlas }
import ./country { Country, Outpost, Supplies }
import ./freight {
  Crate, Delivery, Freight, Hitch, nothing_has_arrived, renown_owed, room_for, still_traveling,
}
import ./geometry { Area, Kind, Piece, Shape, Square }
import ./motion { Speed, Throttle }
import ./notices { Noticeboard }
import ./railway { Rail, Railway }
import ./stakes { BadRoute, Stakes }
import ./village { Meal, Village }

const ticks_per_day = 60
const sight = 4  // How many squares the village can see from the engine.

data Call { day: Int }

pub type State {
  pub readonly has_begun: Bool = false,
  pub readonly country: Country = Country { seed: 0 },
  pub readonly railway: Railway = Railway.new(),
  pub readonly village: Village = Village.new(),
  pub readonly stakes: Stakes = Stakes.new(),
  pub readonly atlas: Atlas = Atlas.new(),
  pub readonly freight: Freight = Freight.new(),
  pub readonly throttle: Throttle = :stop,
  pub readonly halt: Square? = none,  // Where the engine is to stop. The route may have left it.
  pub readonly ticks: Size = 0,
  pub readonly distance: Size = 0,  // How many rails the engine has rolled onto.
  calls: store.Table<(Int, Int), Call> = store.Table(),  // By the outpost's square.
  pub noticeboard: Noticeboard = Noticeboard.new(),
}

pub State is store.Tables

pub const database = saved_state.Database<State>.new()

pub fn State.new() -> State { State {} }

// Does nothing to a journey that has already begun.
pub fn State.begin(edit self, seed: Int) {
  if @has_begun { return }
  @has_begun = true
  @country = Country { seed }
  @chart(@railway.front_square())
  @survey()
}

pub fn State.number_older_crates(edit self) { @freight.number_older_crates() }

// The squares that a close view shows.
pub fn view_around(center: Square) -> Area { Area.around(center, 11, 7) }

pub fn State.survey_area(self) -> Area { view_around(@stakes.end(@railway).square) }

fn State.survey(edit self) { @atlas.uncover(@survey_area()) }

fn State.chart(edit self, square: Square) {
  @atlas.mark(square, :trail)
  @atlas.uncover(Area.around(square, sight, sight))
}

pub fn State.day(self) -> Int { @ticks / ticks_per_day + 1 }

pub fn State.has_called_at(self, square: Square) -> Bool { @calls.has((square.x, square.y)) }

pub fn State.call_count(self) -> Int { @calls.size() }

// Loading and foraging both need a standing engine.
pub data StillRolling {}

pub fn State.is_out_of_coal(self) -> Bool { @village.is_out_of_coal(@freight.aboard.size) }
