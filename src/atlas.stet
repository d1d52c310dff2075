// The growing map: where the engine has been, and what land the crew has seen.
import server/store
import ./geometry { Area, Square }

const patch_size = 4  // Land is revealed in patches that are this many squares across.

// At zoom z, the map is made of blocks that are 2^z squares across. The journey is kept at every
// zoom, so drawing it takes the same time however long it is.
pub const max_zoom = 62
pub type Zoom = Int where 0 <= it <= max_zoom

pub type Mark = trail | outpost
data Seen {}

pub type Atlas {
  pub readonly bounds: Area = Area.around(Square { x: 0, y: 0 }, 0, 0),  // It holds every mark.
  marks: store.Table<(Int, Int, Int), Mark> = store.Table(),             // By zoom and block.
  patches: store.Table<(Int, Int), Seen> = store.Table(),
}

pub Atlas is store.Tables

pub fn Atlas.new() -> Atlas { Atlas {} }

pub fn block_of(square: Square, zoom: Zoom) -> Square {
  Square { x: square.x >> zoom, y: square.y >> zoom }
}

pub fn Atlas.mark_at(self, block: Square, zoom: Zoom) -> Mark? {
  @marks.get((zoom, block.x, block.y))
}

// Where a block has both kinds of mark, it shows the outpost.
pub fn Atlas.mark(edit self, square: Square, mark: Mark) {
  claim @mark_at(square, 0) == mark or @mark_at(square, 0) == :outpost

  @bounds = @bounds.including(square)
  for zoom in 0..=max_zoom {
    block = block_of(square, zoom)
    if @mark_at(block, zoom) is some(old_mark) and (old_mark == mark or old_mark is :outpost) {
      return  // The larger blocks have it too.
    }

    @marks.put((zoom, block.x, block.y), mark)
  }
}

fn patch_of(square: Square) -> (Int, Int) {
  (square.x.floor_div(patch_size), square.y.floor_div(patch_size))
}

pub fn Atlas.has_seen(self, square: Square) -> Bool { @patches.has(patch_of(square)) }

pub fn Atlas.uncover(edit self, area: Area) {
  claim every square: Square {
    if area.has(square) { @has_seen(square) }
  }

  (low, high) = (patch_of(area.low), patch_of(area.high))
  for x in low.0..high.0 + 1 {
    invariant @has_patches(low, x, high.1 + 1)

    for y in low.1..high.1 + 1 {
      invariant @has_patches(low, x, high.1 + 1)
      invariant every j in low.1..y { @patches.has((x, j)) }

      if not @patches.has((x, y)) { @patches.insert((x, y), Seen {}) }
    }
  }
}

spec fn Atlas.has_patches(self, low: (Int, Int), x_end: Int, y_end: Int) -> Bool {
  every i: Int {
    every j: Int {
      if low.0 <= i < x_end and low.1 <= j < y_end { @patches.has((i, j)) }
    }
  }
}

pub fn Atlas.keeps_all_of(self, before: Atlas) -> Bool {
  @bounds.contains(before.bounds)
    and @marks.all_changes(
      before.marks,
      (_, old_mark, new_mark) => old_mark is none or old_mark == new_mark or new_mark == :outpost,
    )
    and @patches.all_old_rows(before.patches, _ => false)
}
