// The route that has been staked out beyond the railhead. Stakes cost nothing and hold no rails.
import server/store
import ./geometry { Joint, Piece, joins }
import ./railway { Rail, Railway, Snag, find_in_reach, rail_count }

pub type Stakes { pub readonly pieces: List<Piece> = [] }

pub Stakes is store.Row

// `number` counts the pieces that were being staked, from 1.
pub type BadRoute = too_long | no_rail_for(number: Int, piece: Piece, queue: List<Rail>) | no_stakes

pub fn Stakes.new() -> Stakes { Stakes {} }

// Whether the first stake joins the last piece of track, and each of the others the one before it.
pub spec fn Stakes.join(self, line: Railway) -> Bool {
  (@pieces.is_empty() or joins(line.track[line.track.size - 1].piece, @pieces[0].start))
    and every i in 1..@pieces.size { joins(@pieces[i - 1], @pieces[i].start) }
}

// Where the next stake goes.
pub fn Stakes.end(self, line: Railway) -> Joint {
  @pieces.last().map(piece => piece.end()) else line.railhead()
}

// The order that the rails will come in once the stakes have been laid.
pub fn Stakes.queue_at_end(self, line: Railway) -> List<Rail> {
  var queue = line.circuit()
  for piece in @pieces {
    if not use_rail(edit queue, piece) { panic("each stake was checked against the queue") }
  }

  queue
}

// Sends the rail for this piece to the back of the queue. Returns false if it isn't in reach.
fn use_rail(edit queue: List<Rail>, piece: Piece) -> Bool {
  index = find_in_reach(queue, piece.shape.kind) else return false
  rail = queue.remove(index)
  queue.push(rail)
  true
}

// Adds the whole route, if the rails will come in an order that allows it.
pub fn Stakes.extend(edit self, line: Railway, route: [Piece]) {
  claim @pieces == if succeeds { old @pieces + route } else { old @pieces }
  claim if (old self).join(line) { @join(line) }

  if not geometry.runs_from(@end(line), route) { fail Snag.does_not_join }
  if not route.is_empty() and @pieces.size + route.size > rail_count { fail BadRoute.too_long }
  var queue = @queue_at_end(line)
  for index, piece in route {
    if not use_rail(edit queue, piece) { fail BadRoute.no_rail_for(index + 1, piece, queue) }
  }

  @pieces.extend(route)
}

// Pulls up the farthest stakes, and returns how many there were.
pub fn Stakes.pull_up(edit self, count: Size) -> Size {
  if @pieces.is_empty() { fail BadRoute.no_stakes }
  pulled = min(count, @pieces.size)
  @pieces.truncate(@pieces.size - pulled)
  pulled
}

// Moves past a piece that has just been laid. If it leaves the route, the stakes no longer join
// the track, so they're all pulled up, and this returns false.
pub fn Stakes.follow(edit self, laid: Piece) -> Bool {
  if @pieces.is_empty() or @pieces.remove(0) == laid { return true }
  @pieces.clear()
  false
}

// Stakes a piece that has just been taken back, if there are stakes beyond it to be kept joined.
pub fn Stakes.retreat(edit self, taken_back: Piece) {
  if not @pieces.is_empty() { @pieces.insert(0, taken_back) }
}
