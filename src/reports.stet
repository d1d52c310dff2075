// Puts the journey into words.
import ./country { Country, Supplies }
import ./freight { Crate, room_for, title_for }
import ./geometry { Joint, Shape, Square }
import ./names { Name }
import ./railway { Rail, kind_of, reach }
import ./state { Deed, Event, State }

// ## How things stand

pub fn status(state: State, party_leader: Name?) -> Text {
  railway = state.railway
  pace: Text = if railway.speed == 0 { "standing" } else { "speed {railway.speed}" }
  (behind, ahead) = (railway.rear_index(), railway.rails_ahead())
  halt: Text = if state.halt is some(square) { " Halt at {place(square)}." } else { "" }
  report = [
    "Day {state.day()}. Engine at {place(railway.front_square())}, {pace}, throttle {state.throttle.name}. Traveled {number_of_rails(state.distance)}.{halt}",
    stores(state),
    "Track: {behind} behind, {railway.track.size - behind - ahead} under the wheels, {ahead} ahead.",
    "Stern: {symbols(railway.stern)}",
    "Bow:   {queue(railway.bow)}",
    railhead(state),
  ].join("\n")
  leader = party_leader else return report
  "{report}\nThe villagers are out foraging with {leader}."
}

fn stores(state: State) -> Text {
  home = state.village
  "Stores: {home.coal} coal, {home.timber} timber, {home.food} food for {home.population()} villagers."
}

pub fn village(state: State) -> Text {
  calls = state.call_count().with_noun("outpost", "outposts")
  people = state.village.people().map(person => "  {person}").join("\n")
  "The village has called at {calls}. Its people are:\n{people}\n{stores(state)}"
}

pub fn freight(state: State) -> Text {
  (renown, room) = (state.freight.renown, room_for(state.village.population()))
  summary: List<Text> = [
    "Renown {renown}: the village is {title_for(renown)}. Crates: {state.freight.aboard.size} of {room}.",
  ]
  (summary + crate_lines(state, state.railway.front_square())).join("\n")
}

pub fn crate_lines(state: State, from: Square) -> List<Text> {
  state.freight.aboard.map(crate => {
    "{crate.number}. For {address(crate, state.country)}, {bearing(from, crate.destination)}. {prospects(crate, state.ticks)}."
  })
}

fn prospects(crate: Crate, now: Size) -> Text {
  left = crate.ticks_left(now)
  if left > 0 {
    "Worth {crate.worth()} within {left} s"
  } else {
    "Late, worth {crate.late_worth()}"
  }
}

pub fn railhead(state: State) -> Text {
  "Railhead at {joint(state.railway.railhead())}. In reach: {in_reach(state.railway.bow)}."
}

// ## What has happened

// What a job did, worded to follow "You" or its player's name. A job's deeds are all of one kind,
// and only lifting, passing and laying have more than one.
pub fn work(deeds: [Deed], country: Country) -> Text {
  require not deeds.is_empty()

  match deeds[0] {
    :lifted(_) => "lifted {number_of_rails(deeds.size)}: {symbols(rails_moved(deeds))}"
    :passed(_) => "passed {number_of_rails(deeds.size)} to the bow: {symbols(rails_moved(deeds))}"
    :laid(..) => "laid {pieces_laid(deeds).join(", ")}."
    :took_back(kind) => "took back the {kind.name}."
    :surveyed => "surveyed the land ahead."
    :staked(count) => "staked {count.with_noun("piece", "pieces")}."
    :pulled_up(count) => "pulled up {count.with_noun("stake", "stakes")}."
    :loaded(crate) => "loaded a crate for {address(crate, country)}, worth {crate.worth()} within {crate.ticks_left(crate.loaded_at)} s."
    :dropped(crate) => "dropped the crate for {country.outpost_of(crate.destination).name}."
  }
}

fn rails_moved(deeds: [Deed]) -> List<Rail> {
  deeds.filter_map(deed => if deed is :lifted(rail) | :passed(rail) { rail } else { none })
}

fn pieces_laid(deeds: [Deed]) -> List<Text> {
  deeds.filter_map(deed => {
    :laid(shape, timber, has_left_stakes) = deed else return none
    piece = priced(shape, timber)
    if has_left_stakes { "{piece} (off the stakes, which are pulled up)" } else { piece }
  })
}

// Like `work`, this follows "You" or a name.
pub fn forage(timber: Size) -> Text { "led the villagers out, and brought back {timber} timber." }

pub fn news(event: Event) -> Text {
  match event {
    :track_is_short(rails) => "Only {number_of_rails(rails)} ahead!"
    :out_of_track => "The engine stands at the end of the track."
    :stopped => "The engine comes to a stand."
    :halted(square) => "The engine has halted at {place(square)}."
    :out_of_coal => "The coal has run out. The villagers can only crank the engine up to slow."
    :called(outpost, has_settler_come) => {
      cargo = "{outpost.name} hands up {supplies(outpost.supplies)}."
      if has_settler_come { "{cargo} {outpost.settler} moves in." } else { cargo }
    }
    :delivered(to, from, is_on_time, earned) => {
      timing = if is_on_time { "on time" } else { "late" }
      "{to} takes its crate from {from}, {timing}: {earned} renown."
    }
    :new_title(title) => "The village is now {title}."
    :dawn(day, :enough, food) => "Day {day} dawns. The village eats, and has {food} food left."
    :dawn(day, :too_little, _) => "Day {day} dawns on a hungry village."
    :dawn(day, :too_little_so_leaves(settler), _) =>
      "Day {day} dawns on a hungry village. {settler}, walks home."
  }
}

pub const time_stands_still: Str = "Time stands still until the journey can be saved again."
pub const time_moves_on: Str = "Time moves on again."

// ## Phrases

pub fn place(square: Square) -> Text { "{square.x} {square.y}" }

pub fn joint(at: Joint) -> Text {
  "{place(at.square)}, heading {at.heading.name}, height {at.height}"
}

pub fn bearing(from: Square, to: Square) -> Text {
  (dx, dy) = (to.x - from.x, to.y - from.y)
  east_or_west = if dx < 0 { "west" } else { "east" }
  north_or_south = if dy < 0 { "south" } else { "north" }
  "{dx.abs()} {east_or_west} and {dy.abs()} {north_or_south}"
}

pub fn address(crate: Crate, country: Country) -> Text {
  "{country.outpost_of(crate.destination).name} at {place(crate.destination)}"
}

pub fn priced(shape: Shape, timber: Size) -> Text {
  if timber == 0 { shape.name } else { "{shape.name} ({timber} timber)" }
}

pub fn supplies(goods: Supplies) -> Text {
  "{goods.coal} coal, {goods.timber} timber and {goods.food} food"
}

pub fn number_of_rails(count: Int) -> Text { count.with_noun("rail", "rails") }

pub fn in_reach(rails: [Rail]) -> Text {
  if rails.is_empty() { return "nothing" }
  rails.first_items(reach).map(rail => kind_of(rail).name).join(", ")
}

fn symbols(rails: [Rail]) -> Text {
  if rails.is_empty() { return "empty" }
  rails.map(rail => kind_of(rail).symbol).join(" ")
}

// The rails that are in reach are shown in brackets.
pub fn queue(rails: [Rail]) -> Text {
  if rails.is_empty() { return "empty" }
  if rails.size <= reach { return "[{symbols(rails)}]" }
  "[{symbols(rails[..reach])}] {symbols(rails[reach..])}"
}
