// The crates, and the renown that they've earned. Other modules can't write these fields.
//
// A crate waits on its outpost's square until it's taken, and one that has been taken is either
// aboard or gone for good. Players know it by the number that it's given as it's loaded.
import server/store
import ./country { can_hail, is_beside }
import ./geometry { Square }

const ticks_per_square = 3
const villagers_per_crate = 4

pub data Crate {
  origin: Square,
  destination: Square,
  loaded_at: Size,
  number: Size = 0,  // An older release saved none, until `number_older_crates` gives it one.
}

pub Crate is store.Row

pub fn Crate.worth(self) -> Size { @origin.steps_to(@destination) }

pub fn Crate.late_worth(self) -> Size { @worth() / 2 }

// It's 0 at the last tick that's on time.
pub fn Crate.ticks_left(self, now: Size) -> Int { @loaded_at + ticks_per_square * @worth() - now }

pub fn Crate.is_on_time(self, now: Size) -> Bool { @ticks_left(now) >= 0 }

// What the crate is owed if it's handed down at this tick.
pub spec fn Crate.renown_due(self, now: Int) -> Int {
  worth = (@destination.x - @origin.x).abs() + (@destination.y - @origin.y).abs()
  if now - @loaded_at <= 3 * worth { worth } else { worth / 2 }
}

pub fn Crate.earnings(self, now: Size) -> Size {
  claim result == @renown_due(now)

  if @is_on_time(now) { @worth() } else { @late_worth() }
}

pub table title_for(renown: Size) -> Str {
  0..=24    => "unknown"
  25..=99   => "talked of"
  100..=299 => "trusted"
  300..=999 => "famous"
  else      => "legendary"
}

// How many crates a village of this size has room for.
pub fn room_for(population: Size) -> Size { population / villagers_per_crate }

data Taken {}

pub type Freight {
  pub readonly aboard: List<Crate> = [],  // In the order that they were loaded.
  pub readonly renown: Size = 0,
  pub readonly last_number: Size = 0,  // The highest that any crate has had.
  taken: store.Table<(Int, Int), Taken> = store.Table(),
}

pub Freight is store.Tables

pub type Hitch =
  | no_outpost
  | no_crate_left(outpost: Text)
  | villagers_out(leader: Text)
  | no_room
  | not_aboard

pub fn Freight.new() -> Freight { Freight {} }

// Whether the outpost on this square still has its crate.
pub fn Freight.is_waiting(self, origin: Square) -> Bool { not @taken.has((origin.x, origin.y)) }

// No crate goes back to its outpost, and one comes aboard exactly when it leaves there.
pub fn Freight.follows_from(self, before: Freight) -> Bool {
  @taken.all_changes(before.taken, (key, old_row, _) => {
    old_row is none and @aboard.any(crate => (crate.origin.x, crate.origin.y) == key)
  })
    and @aboard.all(crate => {
      before.aboard.has(crate)
        or before.aboard.has(Crate { ..crate, number: 0 })
        or (before.is_waiting(crate.origin) and not @is_waiting(crate.origin))
    })
}

// A crate keeps its number, and a new one's is higher than any that has been given.
pub spec fn Freight.keeps_numbers_of(self, before: Freight) -> Bool {
  before.last_number <= @last_number and every crate in @aboard {
    before.aboard.has(crate)
      or (before.is_waiting(crate.origin) and crate.number > before.last_number)
  }
}

// No crate that's aboard is also waiting, is aboard twice, or has reached its destination. Their
// numbers rise, and none is above the last that was given.
pub spec fn Freight.is_sound(self, front: Square) -> Bool {
  opaque

  every i, crate in @aboard {
    not @is_waiting(crate.origin)
      and not is_beside(crate.destination, front)
      and 1 <= crate.number <= @last_number
      and every j in 0..i {
        @aboard[j].origin != crate.origin and @aboard[j].number < crate.number
      }
  }
}

// The crates that aren't within a square of their destination.
pub spec fn still_traveling(crates: [Crate], front: Square) -> [Crate] {
  opaque

  crates.filter(crate => not is_beside(crate.destination, front))
}

// What's owed to the others.
pub spec fn renown_owed(crates: [Crate], front: Square, now: Int) -> Int {
  opaque

  crates.sum(crate => if is_beside(crate.destination, front) { crate.renown_due(now) } else { 0 })
}

pub proof fn nothing_has_arrived(freight: Freight, front: Square, now: Int) {
  claim if freight.is_sound(front) {
    still_traveling(freight.aboard, front) == freight.aboard
      and renown_owed(freight.aboard, front, now) == 0
  }
}

// Whether an older release loaded the crates that are aboard, and they have yet to be numbered.
pub fn Freight.lacks_numbers(self) -> Bool {
  @last_number == 0 and not @aboard.is_empty() and @aboard.all(crate => crate.number == 0)
}

pub fn Freight.number_older_crates(edit self) {
  // **They get the numbers that the older release showed,** and the next crate follows on.
  claim if (old self).lacks_numbers() {
    @last_number == old @aboard.size
      and @aboard.size == old @aboard.size
      and every i, crate in old @aboard { @aboard[i] == Crate { ..crate, number: i + 1 } }
  } else {
    identical(self, old self)
  }

  if not @lacks_numbers() { return }
  @aboard = List.filled_by(@aboard.size, i => Crate { ..@aboard[i], number: i + 1 })
  @last_number = @aboard.size
}

pub fn Freight.load(edit self, origin: Square, destination: Square, now: Size) -> Crate {
  proved require @is_waiting(origin)
  claim every front: Square {
    if (old self).is_sound(front) and not is_beside(destination, front) { @is_sound(front) }
  }

  @taken.insert((origin.x, origin.y), Taken {})
  @last_number += 1
  crate = Crate { origin, destination, loaded_at: now, number: @last_number }
  @aboard.push(crate)
  crate
}

pub fn Freight.drop(edit self, number: Int) -> Crate fails Hitch {
  claim every front: Square {
    if (old self).is_sound(front) { @is_sound(front) }
  }

  index = @aboard.find_where(crate => crate.number == number) else fail Hitch.not_aboard
  @aboard.remove(index)
}

pub data Delivery { crate: Crate, is_on_time: Bool, earned: Size, new_title: Text? }

// Hands down the crates whose destination can be hailed from this square, in the order loaded.
pub fn Freight.deliver(edit self, front: Square, now: Size) -> List<Delivery> {
  claim @aboard == still_traveling(old @aboard, front)
  claim @renown == old @renown + renown_owed(old @aboard, front, now)
  claim identical(@taken, old @taken)
  claim every earlier: Square {
    if (old self).is_sound(earlier) { @is_sound(front) }
  }

  var deliveries = List<Delivery>()
  crates = replace(edit @aboard, [])
  for at, crate in crates {
    invariant @aboard == still_traveling(crates[..at], front)
    invariant @renown == old @renown + renown_owed(crates[..at], front, now)

    if not can_hail(crate.destination, front) {
      @aboard.push(crate)
      continue
    }

    (old_title, earned) = (title_for(@renown), crate.earnings(now))
    @renown += earned
    new_title: Text? = if title_for(@renown) == old_title { none } else { title_for(@renown) }
    deliveries.push(Delivery { crate, is_on_time: crate.is_on_time(now), earned, new_title })
  }

  deliveries
}
