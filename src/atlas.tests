test "at every zoom, a block is marked exactly if something in it was" (
  marks: List<(i8, i8, Mark)>,
  zoom: Zoom,
  x: i8,
  y: i8,
) {
  var atlas = Atlas.new()
  for (mark_x, mark_y, mark) in marks { atlas.mark(Square { x: mark_x, y: mark_y }, mark) }

  size = 2.pow(zoom)
  for (at_x, at_y, _) in marks + [(x, y, Mark.trail)] {
    block = Square { x: Int(at_x).floor_div(size), y: Int(at_y).floor_div(size) }
    inside = marks.filter(
      it => Int(it.0).floor_div(size) == block.x and Int(it.1).floor_div(size) == block.y
    )
    expected: Mark? = if inside.is_empty() {
      none
    } else if inside.any(it => it.2 == :outpost) {
      :outpost
    } else {
      :trail
    }

    expect atlas.mark_at(block, zoom) == expected
  }
}

test "land stays hidden until it's uncovered, and the map can't shrink" {
  var atlas = Atlas.new()
  atlas.uncover(Area.around(Square { x: 0, y: 0 }, 4, 1))
  expect atlas.has_seen(Square { x: each(-4, 4), y: each(-1, 1) })
  expect not atlas.has_seen(Square { x: -5, y: 0 })
  expect atlas.keeps_all_of(Atlas.new())
  expect not Atlas.new().keeps_all_of(atlas)

  var marked = copy atlas
  marked.mark(Square { x: 9, y: 9 }, :trail)
  expect marked.keeps_all_of(atlas)
  expect not atlas.keeps_all_of(marked)

  // `map` only draws what's inside the bounds.
  var cropped = copy marked
  cropped.bounds = atlas.bounds
  expect not cropped.keeps_all_of(marked)
}
