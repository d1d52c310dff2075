// The people who live on the engine, and their stores. Other modules can't write these fields.
import server/store
import ./country { Outpost }
import ./motion { Speed, Throttle }

pub const bunks = 24
const unladen_coal = 4
const coal_per_crate = 2
pub const days_of_food_to_settle = 3
const villagers_per_timber = 2

const founders: List<Text> = ["Ada the driver", "Bram the stoker", "Cora the cook", "Old Moss"]

pub type Village {
  pub readonly coal: Size = 60,
  pub readonly timber: Size = 20,
  pub readonly food: Size = 60,
  pub readonly settlers: List<Text> = [],  // In the order that they came.
}
  claim founders.size + @settlers.size <= bunks

pub Village is store.Row

pub data TooLittleTimber { needed: Size, in_store: Size }

pub fn Village.new() -> Village { Village {} }

pub fn Village.people(self) -> List<Text> { founders + @settlers }

pub fn Village.population(self) -> Size { founders.size + @settlers.size }

pub fn Village.spend_timber(edit self, needed: Size) fails TooLittleTimber {
  claim succeeds == (needed <= old @timber)
  claim self
    == Village { ..old self, timber: if succeeds { old @timber - needed } else { old @timber } }

  if needed > @timber { fail TooLittleTimber { needed, in_store: @timber } }
  @timber -= needed
}

// Returns how much timber the villagers brought in.
pub fn Village.forage(edit self) -> Size {
  // There's always some to be had, so no piece is too costly for ever.
  claim result > 0 and @timber == old @timber + result

  found = @population() / villagers_per_timber
  @timber += found
  found
}

// ## Coal

// What's burned for each pace of speed that's gained above slow.
fn coal_per_gain(crates: Size) -> Size { unladen_coal + coal_per_crate * crates }

pub fn Village.is_out_of_coal(self, crates: Size) -> Bool { @coal < coal_per_gain(crates) }

fn coal_to_change(from: Speed, to: Speed, crates: Size) -> Size {
  if to > from and to > Throttle.slow.speed { coal_per_gain(crates) } else { 0 }
}

// The speed to aim for. Without coal, the engine can keep the speed that it has, and the villagers
// can crank it up to slow.
pub fn Village.affordable_speed(self, speed: Speed, wanted: Speed, crates: Size) -> Speed {
  claim result <= wanted and (result > 0) == (wanted > 0)

  if @is_out_of_coal(crates) { min(wanted, max(speed, Throttle.slow.speed)) } else { wanted }
}

pub fn Village.burn_coal(edit self, from: Speed, to: Speed, crates: Size) {
  proved require coal_to_change(from, to, crates) <= @coal

  @coal -= coal_to_change(from, to, crates)
}

// ## Food and settlers

pub type Meal = enough | too_little | too_little_so_leaves(settler: Text)

// Everyone eats one food. If there isn't enough, the newest settler leaves.
pub fn Village.eat(edit self) -> Meal {
  claim (result is :enough) == (old @food >= (old self).population())
  claim if result is :enough {
    @food == old @food - @population() and @settlers == old @settlers
  }

  if @food >= @population() {
    @food -= @population()
    return :enough
  }

  @food = 0
  :too_little_so_leaves(@settlers.pop() else return :too_little)
}

// Loads an outpost's supplies. Returns whether its settler came too.
pub fn Village.call_at(edit self, outpost: Outpost) -> Bool {
  claim @coal == old @coal + outpost.supplies.coal
    and @timber == old @timber + outpost.supplies.timber
    and @food == old @food + outpost.supplies.food

  @coal += outpost.supplies.coal
  @timber += outpost.supplies.timber
  @food += outpost.supplies.food
  if @population() == bunks or @food < (@population() + 1) * days_of_food_to_settle { return false }
  @settlers.push("{outpost.settler}, of {outpost.name}")
  true
}
