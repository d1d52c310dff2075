import codec
import sha256
import ./geometry { Joint, Shape }
import ./railway { Railway }

fn squares_around(center: Square, radius: Int) -> List<Square> {
  var squares = List<Square>()
  for dx in -radius..=radius {
    for dy in -radius..=radius { squares.push(Square { x: center.x + dx, y: center.y + dy }) }
  }

  squares
}

fn piece_at(square: Square, height: Int, shape: Shape) -> Piece {
  Piece { start: Joint { square, heading: :east, height }, shape }
}

test "the opening track lies on flat, clear ground" (seed: Int) {
  for laid in Railway.new().track {
    expect Country { seed }.ground(laid.piece.start.square)
      == Ground { height: opening_height, cover: :meadow }
  }
}

test "trestles and cuttings cost a timber a level, and a ramp may touch the ground at either end" {
  country = Country { seed: 1 }
  heights = [0, 1, 2, 3, 4, 5]
  expect heights.map(it => country.timber_for(piece_at(yard_center, it, :left)))
    == [3, 2, 1, 0, 1, 2]
  expect heights.map(it => country.timber_for(piece_at(yard_center, it, :up))) == [2, 1, 0, 0, 1, 2]
  expect heights.map(it => country.timber_for(piece_at(yard_center, it, :down)))
    == [3, 2, 1, 0, 0, 1]
}

test "the country is mostly meadow, with some lakes and crags that cost more to cross" {
  country = Country { seed: 1 }
  squares = squares_around(Square { x: each(0, -1_000_000_000_000), y: 0 }, 40)
  expect squares.count(it => country.ground(it).cover == :meadow) > squares.size * 2 / 3
  for (cover, timber) in [(Cover.lake, 2), (Cover.crag, 4)] {
    square =
      squares.first_where(it => country.ground(it).cover == cover) else panic("none was found")
    expect country.timber_for(piece_at(square, country.ground(square).height, :straight)) == timber
  }
}

test "an outpost stands on meadow, and is hailed from the nine squares around it" (
  seed: Int,
  x: i32,
  y: i32,
) {
  country = Country { seed }
  outpost = country.outpost_of(Square { x, y })
  expect country.ground(outpost.square).cover == :meadow
  for square in squares_around(outpost.square, 2) {
    expect (country.outpost_beside(square) == outpost) == (square.distance_to(outpost.square) <= 1)
  }
}

// A saved journey holds only its seed, so if this fails, the ground has moved under its track.
test "a seed gives the same ground and outposts as it did in earlier releases" {
  var land = ""
  for seed in [1, -7, 999_999_999] {
    country = Country { seed }
    for square in squares_around(Square { x: 0, y: 0 }, 40) {
      ground = country.ground(square)
      land.add("{ground.height} {ground.cover.name} ")
      if not country.has_outpost_at(square) { continue }
      outpost = country.outpost_of(square)
      Supplies { coal, timber, food } = outpost.supplies
      land.add("{outpost.name} {outpost.settler} {coal} {timber} {food} ")
    }
  }

  expect codec.hex(sha256.sha256(land)).first_bytes(16) == "2b2743d8ce9b9290"
}

test "a crate goes north, east, south or west by its outpost's x + y, on either side of zero" {
  y = each(-12, -4, 0, 8)
  expect [0, 1, 2, 3].map(x => crate_heading(Square { x, y })) == [:north, :east, :south, :west]
}

test "a crate is bound for the outpost two regions away" (seed: Int, x: i32, y: i32) {
  country = Country { seed }
  from = country.outpost_of(Square { x, y }).square
  (to, heading) = (country.crate_destination(from), crate_heading(from))
  expect country.has_outpost_at(to)
  expect to.x.floor_div(12) - from.x.floor_div(12) == 2 * heading.dx
  expect to.y.floor_div(12) - from.y.floor_div(12) == 2 * heading.dy
}
