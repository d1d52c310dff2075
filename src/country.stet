// The endless country. All of it is worked out from a seed, so changing any number here would move
// the ground under a saved journey.
import random
import ./geometry { Heading, Piece, Square }
import ./railway { opening_height }

pub table Cover | timber: Size {
  meadow        | 0
  lake          | 2
  crag          | 4
}

pub data Ground { height: Int, cover: Cover }
pub data Supplies { coal: Size = 0, timber: Size = 0, food: Size = 0 }
pub data Outpost { name: Text, square: Square, supplies: Supplies, settler: Text }

pub data Country { seed: Int }

// ## The ground

const level_size = 125  // Elevations run from 0 to 1,000, and this many make one level of height.
const lake_height = 2
const crag_roughness = 820
const yard_center = Square { x: 1, y: 0 }
const yard_radius = 5  // The ground is flat and clear this far around the opening track.
const yard_slope_size = 6

pub fn Country.ground(self, square: Square) -> Ground {
  wild = (3 * @smooth_noise(:hills, square, 13) + @smooth_noise(:bumps, square, 5)) / 4
  flat = opening_height * level_size + level_size / 2
  wildness = (square.distance_to(yard_center) - yard_radius).clamp(0, yard_slope_size)
  height = (flat + (wild - flat) * wildness / yard_slope_size) / level_size

  is_clear = wildness == 0 or @has_outpost_at(square)
  is_rough = @smooth_noise(:crags, square, 3) > crag_roughness
  cover: Cover = if is_clear {
    :meadow
  } else if height < lake_height {
    :lake
  } else if is_rough {
    :crag
  } else {
    :meadow
  }

  Ground { height: max(height, lake_height), cover }
}

// A piece takes one timber for each level of trestle under it or of cutting above it, and more to
// cross a lake or a crag. A ramp needs neither if one of its ends is level with the ground.
pub fn Country.timber_for(self, piece: Piece) -> Size {
  spec land = @ground(piece.start.square)
  spec low = piece.start.height - if piece.shape is :down { 1 } else { 0 }
  spec high = piece.start.height + if piece.shape is :up { 1 } else { 0 }
  spec trestle = max(low - land.height, 0)
  spec cutting = max(land.height - high, 0)
  claim result
    == trestle + cutting + match land.cover {
      :meadow => 0
      :lake => 2
      :crag => 4
    }

  ground = @ground(piece.start.square)
  gap_at_start = (piece.start.height - ground.height).abs()
  gap_at_end = (piece.end().height - ground.height).abs()
  min(gap_at_start, gap_at_end) + ground.cover.timber
}

// ## Outposts

const region_size = 12  // The country is divided into regions, and each has one outpost.
const hailing_distance = 1

const first_words: List<Text> = [
  "Ash", "Badger", "Bitter", "Cinder", "Cold", "Copper", "Crow", "Dusk", "Elder", "Far", "Flint",
  "Fox", "Gull", "Hare", "Heron", "Lantern", "Lark", "Lost", "Mallow", "Moth", "Otter", "Rook",
  "Salt", "Slate", "Thistle", "Tin", "Widow", "Wren",
]

const last_words: List<Text> = [
  "Barrow", "Camp", "Cross", "End", "Fold", "Folly", "Gap", "Halt", "Hollow", "Kiln", "Landing",
  "Mill", "Rest", "Ridge", "Tower", "Well",
]

const given_names: List<Text> = [
  "Abel", "Bryn", "Cass", "Dov", "Edda", "Fen", "Greta", "Hob", "Ines", "Jory", "Kit", "Lark",
  "Mabel", "Nico", "Orla", "Pim", "Quill", "Rue", "Sunniva", "Tam", "Una", "Vesper", "Wil", "Yara",
  "Zeb",
]

const trades: List<Text> = [
  "baker", "beekeeper", "cobbler", "cooper", "fiddler", "goatherd", "midwife", "poet", "potter",
  "smith", "stargazer", "tailor", "teacher", "tinker",
]

// The square of the outpost in this square's region.
fn Country.outpost_site(self, square: Square) -> Square {
  @site_in_region(square.x.floor_div(region_size), square.y.floor_div(region_size))
}

fn Country.site_in_region(self, x: Int, y: Int) -> Square {
  // It's never near the region's edge, so it can only be hailed from inside the region.
  claim hailing_distance <= result.x - x * region_size < region_size - hailing_distance
  claim hailing_distance <= result.y - y * region_size < region_size - hailing_distance

  var dice = @dice(:sites, x, y)
  margin = hailing_distance + 1
  Square {
    x: x * region_size + dice.between(margin, region_size - 1 - margin),
    y: y * region_size + dice.between(margin, region_size - 1 - margin),
  }
}

pub fn Country.has_outpost_at(self, square: Square) -> Bool { @outpost_site(square) == square }

// The outpost in this square's region.
pub fn Country.outpost_of(self, square: Square) -> Outpost {
  claim result.square == @outpost_site(square)

  site = @outpost_site(square)
  var dice = @dice(:outposts, site.x, site.y)
  Outpost {
    name: "{pick(edit dice, first_words)} {pick(edit dice, last_words)}",
    square: site,
    supplies: Supplies {
      coal: dice.between(8, 20),
      timber: dice.between(3, 10),
      food: dice.between(10, 24),
    },
    settler: "{pick(edit dice, given_names)} the {pick(edit dice, trades)}",
  }
}

pub spec fn is_beside(a: Square, b: Square) -> Bool {
  -1 <= a.x - b.x <= 1 and -1 <= a.y - b.y <= 1
}

// Whether an engine on this square is near enough to deal with the outpost at that site.
pub fn can_hail(site: Square, square: Square) -> Bool {
  claim result == is_beside(site, square)

  site.distance_to(square) <= hailing_distance
}

// The outpost that an engine on this square can take supplies from.
pub fn Country.outpost_beside(self, square: Square) -> Outpost? {
  // It's within a square, and it's the same outpost whichever side it's hailed from.
  claim if result is some(outpost) {
    is_beside(outpost.square, square)
      and @has_outpost_at(outpost.square)
      and outpost == @outpost_of(outpost.square)
  }

  // No outpost within a square is missed, even in another region.
  claim every site: Square {
    if @has_outpost_at(site) returns true and is_beside(site, square) { result?.square == site }
  }

  if not can_hail(@outpost_site(square), square) { return none }
  @outpost_of(square)
}

// The outposts of this square's region and the eight around it, the nearest first.
pub fn Country.outposts_around(self, square: Square) -> List<Outpost> {
  var found = List<Outpost>()
  for dx in -1..=1 {
    for dy in -1..=1 {
      found.push(@outpost_of(Square {
        x: square.x + dx * region_size,
        y: square.y + dy * region_size,
      }))
    }
  }

  found.sorted_by(it => square.steps_to(it.square))
}

fn pick(edit dice: random.Rng, words: [Text]) -> Text { words[dice.below(words.size)] }

// ## Where crates go

const regions_to_destination = 2

// Which way the crate of the outpost on this square goes.
pub fn crate_heading(origin: Square) -> Heading {
  match (origin.x + origin.y).floor_mod(4) {
    0 => :north
    1 => :east
    2 => :south
    else => :west
  }
}

pub fn Country.crate_destination(self, origin: Square) -> Square {
  // It's the outpost two regions north, east, south or west.
  claim @has_outpost_at(result)
  claim {
    east = result.x.floor_div(12) - origin.x.floor_div(12)
    north = result.y.floor_div(12) - origin.y.floor_div(12)
    (east, north) == [(0, 2), (2, 0), (0, -2), (-2, 0)][(origin.x + origin.y).floor_mod(4)]
  }

  (heading, span) = (crate_heading(origin), regions_to_destination * region_size)
  @outpost_site(Square { x: origin.x + heading.dx * span, y: origin.y + heading.dy * span })
}

// ## Noise

type Layer = hills | bumps | crags | sites | outposts

// Random numbers that are always the same for one layer at one point.
fn Country.dice(self, layer: Layer, x: Int, y: Int) -> random.Rng {
  var mixed = u64.wrap(@seed)
  for part in [Int(layer), x, y] { mixed = random.new(mixed ^ u64.wrap(part)).next() }

  random.new(mixed)
}

// A value from 0 to 1,000 that slopes evenly between random ones, which are `spacing` squares
// apart.
fn Country.smooth_noise(self, layer: Layer, square: Square, spacing: Int) -> Int {
  (x, y) = (square.x.floor_div(spacing), square.y.floor_div(spacing))
  (east, north) = (square.x.floor_mod(spacing), square.y.floor_mod(spacing))
  var total = 0
  for (dx, x_weight) in [(0, spacing - east), (1, east)] {
    for (dy, y_weight) in [(0, spacing - north), (1, north)] {
      total += x_weight * y_weight * @dice(layer, x + dx, y + dy).below(1_001)
    }
  }

  total / (spacing * spacing)
}
