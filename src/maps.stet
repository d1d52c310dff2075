// Draws maps in plain ASCII, with north at the top.
import ./atlas { Zoom, block_of }
import ./geometry { Area, Heading, Piece, Square }
import ./state { State }

// ## A close view, with three characters for each square

table arrow(heading: Heading) -> Str {
  :north => "^"
  :east  => ">"
  :south => "v"
  :west  => "<"
}

pub const legend: Str = """
  [>] engine   [#] village   === track   * stake   (>) next piece   : old trail
  \{O} outpost  \{x} called at   ~~~ lake   ^^^ crag   . level   +1 -1 against (>)
  \{!} where a crate aboard is bound. Take it there to win renown
  """

// The ground's height is shown against the next piece's, since that's what costs timber.
pub fn close_view(state: State, area: Area) -> Text {
  margin = max("{area.low.y}".size, "{area.high.y}".size) + 1
  var lines: List<Text> = [" ".repeat(margin) + x_labels(area)]
  for y in reverse area.low.y..area.high.y + 1 {
    var line = "{y} ".pad_start(margin)
    for x in area.low.x..=area.high.x { line.add(draw_square(state, Square { x, y })) }
    lines.push(line.trim_end())
  }

  lines.join("\n")
}

// Labels every fifth column, as far as the numbers fit.
fn x_labels(area: Area) -> Text {
  var line = ""
  for x in area.low.x..=area.high.x {
    column = 3 * (x - area.low.x) + 1
    if x % 5 == 0 and line.size < column { line = "{line.pad_end(column)}{x}" }
  }

  line
}

fn draw_square(state: State, square: Square) -> Text {
  railway = state.railway
  if railway.track.find_where(laid => laid.piece.start.square == square) is some(index) {
    piece = railway.track[index].piece
    if index == railway.front_index() { return "[{arrow(piece.end().heading)}]" }
    return if railway.rear_index() <= index < railway.front_index() {
      "[#]"
    } else {
      draw_piece(piece)
    }
  }

  next = state.stakes.end(railway)
  if square == next.square { return "({arrow(next.heading)})" }
  if state.stakes.pieces.any(piece => piece.start.square == square) { return " * " }
  if state.freight.aboard.any(crate => crate.destination == square) { return "\{!}" }
  if not state.atlas.has_seen(square) { return "   " }
  if state.country.has_outpost_at(square) {
    return if state.has_called_at(square) { "\{x}" } else { "\{O}" }
  }

  if state.atlas.mark_at(square, 0) is not none { return " : " }
  ground = state.country.ground(square)
  match ground.cover {
    :lake => "~~~"
    :crag => "^^^"
    :meadow => draw_rise(ground.height - next.height)
  }
}

fn draw_rise(levels: Int) -> Text {
  if levels == 0 { return " . " }
  sign = if levels > 0 { "+" } else { "-" }
  if levels.abs() > 9 { "{sign}{sign} " } else { "{sign}{levels.abs()} " }
}

fn draw_piece(piece: Piece) -> Text {
  (entering, leaving) = (piece.start.heading, piece.end().heading)
  west = if entering is :east or leaving is :west { "=" } else { " " }
  east = if entering is :west or leaving is :east { "=" } else { " " }
  middle = match piece.shape.kind {
    :straight => if entering.dx == 0 { "|" } else { "=" }
    :curve => "+"
    :ramp => "/"
  }

  "{west}{middle}{east}"
}

// ## The whole journey, with two characters for each block

const max_columns = 32
const max_rows = 20
const border = 2  // Blocks of country that are drawn on each side of the journey.

pub fn journey(state: State) -> Text {
  bounds = state.atlas.bounds
  var zoom: Zoom = 0
  while not fits(bounds, zoom) { zoom += 1 }

  (low, high) = (block_of(bounds.low, zoom), block_of(bounds.high, zoom))
  edge = "+{"--".repeat(high.x - low.x + 1 + 2 * border)}+"
  var lines: List<Text> = [edge]
  for y in reverse low.y - border..high.y + border + 1 {
    var line = "|"
    for x in low.x - border..=high.x + border { line.add(draw_block(state, Square { x, y }, zoom)) }
    lines.push("{line}|")
  }

  lines.push(edge)
  lines.push("@@ engine   SS start   ## trail   () outpost called at")
  lines.push(
    "From x {bounds.low.x} to {bounds.high.x}, and y {bounds.low.y} to {bounds.high.y}. Each mark is {(1 << zoom).with_noun("square", "squares")} across."
  )
  lines.join("\n")
}

fn fits(area: Area, zoom: Zoom) -> Bool {
  (low, high) = (block_of(area.low, zoom), block_of(area.high, zoom))
  high.x - low.x < max_columns and high.y - low.y < max_rows
}

fn draw_block(state: State, block: Square, zoom: Zoom) -> Str {
  if block == block_of(state.railway.front_square(), zoom) { return "@@" }
  if block == (Square { x: 0, y: 0 }) { return "SS" }
  if state.atlas.mark_at(block, zoom) is some(mark) {
    return if mark is :outpost { "()" } else { "##" }
  }

  size = 1 << zoom
  middle = Square { x: block.x * size + size / 2, y: block.y * size + size / 2 }
  if not state.atlas.has_seen(middle) { return "  " }
  match state.country.ground(middle).cover {
    :lake => "~~"
    :crag => "^^"
    :meadow => ". "
  }
}
