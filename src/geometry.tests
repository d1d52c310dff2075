fn joint(x: Int, y: Int, heading: Heading, height: Int) -> Joint {
  Joint { square: Square { x, y }, heading, height }
}

test "where each shape leads" {
  start = joint(5, 7, :east, 3)
  expect Piece { start, shape: :straight }.end() == joint(6, 7, :east, 3)
  expect Piece { start, shape: :left }.end() == joint(5, 8, :north, 3)
  expect Piece { start, shape: :right }.end() == joint(5, 6, :south, 3)
  expect Piece { start, shape: :up }.end() == joint(6, 7, :east, 4)
  expect Piece { start, shape: :down }.end() == joint(6, 7, :east, 2)
}

test "four curves make a circle, and two opposite ones make a sidestep" {
  start = joint(0, 0, each(Heading.all), 0)
  turn: Shape = each(:left, :right)
  expect trace_route(start, [turn, turn, turn, turn])[3].end() == start
  expect trace_route(start, [:left, :right])[1].end().heading == start.heading
}
