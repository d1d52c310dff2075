// The crates, and the renown that they've earned. Other modules can't write these fields.
//
// A crate is known by its outpost's square. It waits there until it's taken, and one that has been
// taken is either aboard or gone for good.
import server/store
import ./geometry { Square }

const ticks_per_square = 3
const villagers_per_crate = 4

pub data Crate { origin: Square, destination: Square, loaded_at: Size }

pub Crate is store.Row

pub fn Crate.worth(self) -> Size { @origin.steps_to(@destination) }

pub fn Crate.late_worth(self) -> Size { @worth() / 2 }

// It's 0 at the last tick that's on time.
pub fn Crate.ticks_left(self, now: Size) -> Int { @loaded_at + ticks_per_square * @worth() - now }

pub fn Crate.is_on_time(self, now: Size) -> Bool { @ticks_left(now) >= 0 }

pub fn Crate.earnings(self, now: Size) -> Size {
  if @is_on_time(now) { @worth() } else { @late_worth() }
}

pub table title_for(renown: Size) -> Str {
  0..=24    => "unknown"
  25..=99   => "talked of"
  100..=299 => "trusted"
  300..=999 => "famous"
  else      => "legendary"
}

// How many crates a village of this size has room for.
pub fn room_for(population: Size) -> Size { population / villagers_per_crate }

data Taken {}

pub type Freight {
  pub readonly aboard: List<Crate> = [],  // In the order that they were loaded.
  pub readonly renown: Size = 0,
  taken: store.Table<(Int, Int), Taken> = store.Table(),
}

pub Freight is store.Tables

pub type Hitch =
  | no_outpost
  | no_crate_left(outpost: Text)
  | villagers_out(leader: Text)
  | no_room
  | not_aboard

pub fn Freight.new() -> Freight { Freight {} }

// Whether the outpost on this square still has its crate.
pub fn Freight.is_waiting(self, origin: Square) -> Bool { not @taken.has((origin.x, origin.y)) }

pub fn Freight.load(edit self, crate: Crate) {
  proved require @is_waiting(crate.origin)

  @taken.insert((crate.origin.x, crate.origin.y), Taken {})
  @aboard.push(crate)
}

// Throws away the crate from the outpost on this square.
pub fn Freight.drop(edit self, origin: Square) -> Crate fails Hitch {
  index = @aboard.find_where(crate => crate.origin == origin) else fail Hitch.not_aboard
  @aboard.remove(index)
}

pub data Delivery { crate: Crate, is_on_time: Bool, earned: Size, new_title: Text? }

// Hands down the crates that are bound for the outpost on this square, in the order loaded.
pub fn Freight.deliver(edit self, outpost: Square, now: Size) -> List<Delivery> {
  var deliveries = List<Delivery>()
  for crate in @aboard.filter(crate => crate.destination == outpost) {
    (old_title, earned) = (title_for(@renown), crate.earnings(now))
    @renown += earned
    new_title: Text? = if title_for(@renown) == old_title { none } else { title_for(@renown) }
    deliveries.push(Delivery { crate, is_on_time: crate.is_on_time(now), earned, new_title })
  }

  @aboard.retain(crate => crate.destination != outpost)
  deliveries
}
