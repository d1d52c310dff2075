// The grid that track is laid on. Each piece fills one square. East is +x, and north is +y.

pub data Square { x: Int, y: Int }

// The number of moves between two squares, if a move may be diagonal.
pub fn Square.distance_to(self, other: Square) -> Int {
  max((other.x - @x).abs(), (other.y - @y).abs())
}

// The squares between two, east-west plus north-south.
pub fn Square.steps_to(self, other: Square) -> Int { (other.x - @x).abs() + (other.y - @y).abs() }

// A rectangle of squares, which includes both of these corners.
pub data Area { low: Square, high: Square }

pub fn Area.around(center: Square, x_radius: Int, y_radius: Int) -> Area {
  Area {
    low: Square { x: center.x - x_radius, y: center.y - y_radius },
    high: Square { x: center.x + x_radius, y: center.y + y_radius },
  }
}

pub fn Area.including(self, square: Square) -> Area {
  Area {
    low: Square { x: min(@low.x, square.x), y: min(@low.y, square.y) },
    high: Square { x: max(@high.x, square.x), y: max(@high.y, square.y) },
  }
}

pub fn Area.has(self, square: Square) -> Bool {
  @low.x <= square.x <= @high.x and @low.y <= square.y <= @high.y
}

pub fn Area.contains(self, other: Area) -> Bool {
  @low.x <= other.low.x
    and @low.y <= other.low.y
    and other.high.x <= @high.x
    and other.high.y <= @high.y
}

pub table Heading | dx: Int | dy: Int {
  north           | 0       | 1
  east            | 1       | 0
  south           | 0       | -1
  west            | -1      | 0
}

table left_of(heading: Heading) -> Heading {
  :north => :west
  :west  => :south
  :south => :east
  :east  => :north
}

table right_of(heading: Heading) -> Heading {
  :north => :east
  :east  => :south
  :south => :west
  :west  => :north
}

// What a rail is. A curve can be laid either way round, and so can a ramp.
pub table Kind | symbol: Str {
  straight     | "="
  curve        | "("
  ramp         | "/"
}

// How a rail is laid.
pub table Shape | kind: Kind | rise: Int {
  straight      | :straight  | 0
  left          | :curve     | 0
  right         | :curve     | 0
  up            | :ramp      | 1
  down          | :ramp      | -1
}

// A place where two pieces meet: the square that a wheel is entering, and its heading and height.
pub data Joint { square: Square, heading: Heading, height: Int }

pub data Piece { start: Joint, shape: Shape }

// Whether a piece that starts at `next` joins `last`, in heading, position and height.
pub spec fn joins(last: Piece, next: Joint) -> Bool {
  before = last.start.heading
  heading = match last.shape {
    :left => (-before.dy, before.dx)
    :right => (before.dy, -before.dx)
    else => (before.dx, before.dy)
  }

  rise = match last.shape {
    :up => 1
    :down => -1
    else => 0
  }

  (next.heading.dx, next.heading.dy) == heading
    and next.square.x == last.start.square.x + next.heading.dx
    and next.square.y == last.start.square.y + next.heading.dy
    and next.height == last.start.height + rise
}

// Where the next piece has to start.
pub fn Piece.end(self) -> Joint {
  claim joins(self, result)

  // A piece leads to a square that shares a side with its own.
  claim (result.square.x - @start.square.x).abs() + (result.square.y - @start.square.y).abs() == 1

  // Only a curve turns, and only a ramp changes height, by one level.
  claim (result.heading != @start.heading) == (@shape.kind == :curve)
  claim (result.height - @start.height).abs() == if @shape.kind == :ramp { 1 } else { 0 }

  heading = match @shape {
    :left => left_of(@start.heading)
    :right => right_of(@start.heading)
    :straight | :up | :down => @start.heading
  }

  square = Square { x: @start.square.x + heading.dx, y: @start.square.y + heading.dy }
  Joint { square, heading, height: @start.height + @shape.rise }
}

// Places each piece of a route at the end of the one before.
pub fn trace_route(start: Joint, route: [Shape]) -> List<Piece> {
  var pieces = List<Piece>(), next = start
  for shape in route {
    piece = Piece { start: next, shape }
    next = piece.end()
    pieces.push(piece)
  }

  pieces
}

// Whether the route begins at this joint, and each of its pieces starts at the end of the last.
pub fn runs_from(start: Joint, route: [Piece]) -> Bool {
  claim if result { route.is_empty() or route[0].start == start }
  claim if result {
    every i in 1..route.size { joins(route[i - 1], route[i].start) }
  }

  every i, piece in route {
    piece.start == if i == 0 { start } else { route[i - 1].end() }
  }
}
