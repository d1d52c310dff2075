// The route that has been staked out beyond the railhead. Stakes cost nothing and hold no rails.
part stakes_lemmas

import server/store
import ./geometry { Joint, Piece, joins }
import ./railway { Rail, Railway, Snag, after_using, find_in_reach, rail_count, reach }

pub type Stakes { pub readonly pieces: List<Piece> = [] }

pub Stakes is store.Row

// `number` counts the pieces that were being staked, from 1.
pub type BadRoute =
  | too_long
  | no_rail_for(number: Int, piece: Piece, queue: List<Rail>)
  | no_stakes
  | stakes_changed

pub fn Stakes.new() -> Stakes { Stakes {} }

// Whether the first stake joins the last piece of track, and each of the others the one before it.
pub spec fn Stakes.join(self, railway: Railway) -> Bool {
  (@pieces.is_empty() or joins(railway.track[railway.track.size - 1].piece, @pieces[0].start))
    and every i in 1..@pieces.size { joins(@pieces[i - 1], @pieces[i].start) }
}

// Whether each stake will find its kind of rail in reach when its turn comes.
pub spec fn Stakes.fit(self, railway: Railway) -> Bool {
  after_laying(railway.circuit(), @pieces) is not none
}

// Whether this route joins on, isn't too long, and will find its rails in reach.
pub spec fn Stakes.can_add(self, railway: Railway, route: [Piece]) -> Bool {
  geometry.runs_from(@end(railway), route)
    and @pieces.size + route.size <= rail_count
    and after_laying(railway.circuit(), @pieces + route) is not none
}

// The order of the rails after this route, or none if some piece's rail wouldn't be in reach.
spec fn after_laying(queue: [Rail], route: [Piece]) -> [Rail]? {
  first = route.first() else return queue
  after_laying(try after_using(queue, first.shape.kind), route[1..])
}

// **The railway accepts the next stake's piece,** once the rails are at the bow and its square is
// free.
pub proof fn next_stake_can_be_laid(stakes: Stakes, railway: Railway) {
  require stakes.join(railway) and stakes.fit(railway) and stakes.pieces.size > 0
  require railway.bow.size >= reach
  require every laid in railway.track { laid.piece.start.square != stakes.pieces[0].start.square }

  claim railway.accepts(stakes.pieces[0])
}

// Where the next stake goes.
pub fn Stakes.end(self, railway: Railway) -> Joint {
  @pieces.last().map(piece => piece.end()) else railway.railhead()
}

// The order that the rails will come in once the stakes have been laid.
pub fn Stakes.queue_at_end(self, railway: Railway) -> List<Rail> {
  claim after_laying(railway.circuit(), @pieces) == result

  var queue = railway.circuit()
  for index, piece in @pieces {
    invariant after_laying(queue, @pieces[index..]) == after_laying(railway.circuit(), @pieces)

    if not use_rail(edit queue, piece) { panic("each stake was checked against the queue") }
  }

  queue
}

// Only proofs use this. **Stakes that fit never reach the panic in `queue_at_end`.**
pub fn Stakes.queue_at_end_if_fit(self, railway: Railway) -> List<Rail> {
  proved require @fit(railway)
  claim never panics

  @queue_at_end(railway)
}

// Sends the rail for this piece to the back of the queue. Returns false if it isn't in reach.
fn use_rail(edit queue: List<Rail>, piece: Piece) -> Bool {
  claim after_using(old queue, piece.shape.kind) == if result { queue } else { none }

  index = find_in_reach(queue, piece.shape.kind) else return false
  rail = queue.remove(index)
  queue.push(rail)
  true
}

// Adds the whole route, if the rails will come in an order that allows it.
pub fn Stakes.extend(edit self, railway: Railway, route: [Piece]) {
  claim @pieces == if succeeds { old @pieces + route } else { old @pieces }
  claim if (old self).join(railway) { @join(railway) }
  claim if succeeds { @fit(railway) }

  // A route that joins and isn't too long is refused only if its rails wouldn't be in reach.
  claim if geometry.runs_from((old self).end(railway), route)
      and old @pieces.size + route.size <= rail_count {
    succeeds == (after_laying(railway.circuit(), old @pieces + route) is not none)
  }

  if not geometry.runs_from(@end(railway), route) { fail Snag.does_not_join }
  if @pieces.size + route.size > rail_count { fail BadRoute.too_long }
  var queue = @queue_at_end(railway)
  proof laying_in_two_parts(railway.circuit(), @pieces, route)
  for index, piece in route {
    invariant after_laying(queue, route[index..])
      == after_laying(railway.circuit(), @pieces + route)

    if not use_rail(edit queue, piece) { fail BadRoute.no_rail_for(index + 1, piece, queue) }
  }

  @pieces.extend(route)
}

// Pulls up the farthest stakes, and returns how many there were.
pub fn Stakes.pull_up(edit self, count: Size) -> Size {
  claim succeeds == (old @pieces.size > 0)
  claim every railway: Railway {
    if (old self).fit(railway) { @fit(railway) }
  }

  if @pieces.is_empty() { fail BadRoute.no_stakes }
  pulled = min(count, @pieces.size)
  spec kept = @pieces.size - pulled
  prove every railway: Railway {
    if @fit(railway) { after_laying(railway.circuit(), @pieces[..kept]) is not none }
  } by {
    laying_in_two_parts(railway.circuit(), @pieces[..kept], @pieces[kept..])
  }

  @pieces.truncate(@pieces.size - pulled)
  pulled
}

// Moves past a piece that has just been laid. If it leaves the route, the stakes no longer join
// the track, so they're all pulled up, and this returns false.
pub fn Stakes.follow(edit self, laid: Piece) -> Bool {
  claim @pieces == if (old @pieces).first() == laid { (old @pieces)[1..] } else { [] }

  if @pieces.is_empty() or @pieces.remove(0) == laid { return true }
  @pieces.clear()
  false
}

// Stakes a piece that has just been taken back, if there are stakes beyond it to be kept joined.
pub fn Stakes.retreat(edit self, taken_back: Piece) {
  if not @pieces.is_empty() { @pieces.insert(0, taken_back) }
}
