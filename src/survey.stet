// What a surveyor reports: the land around the last stake, and what can be laid there.
import ./country { Outpost, crate_heading }
import ./geometry { Joint, Piece, Shape, Square }
import ./maps
import ./railway { find_in_reach, reach }
import ./reports { priced }
import ./state { State }

const outposts_listed = 3
const rails_listed = 12  // Beyond those in reach.

pub fn report(state: State) -> Text {
  end = state.stakes.end(state.railway)
  ground = state.country.ground(end.square)
  lines: List<Text> = [
    maps.close_view(state, state.survey_area()),
    staked_route(state),
    "Next piece at {reports.joint(end)}. The ground is {ground.cover.name} at height {ground.height}.",
    "It can be: {choices(state, end)}.",
    "Rails from there: {reports.queue(state.stakes.queue_at_end(state.railway)[..reach + rails_listed])}",
    smoke(state, end.square),
  ]
  (lines + reports.crate_lines(state, end.square)).join("\n")
}

fn staked_route(state: State) -> Text {
  pieces = state.stakes.pieces
  if pieces.is_empty() {
    return "Nothing is staked. We have {state.village.timber} timber."
  }

  initials = pieces.map(piece => piece.shape.name[..1]).join("")
  timber = pieces.sum(piece => state.country.timber_for(piece))
  "Staked: {initials}. That takes {timber} timber, and we have {state.village.timber}."
}

fn choices(state: State, start: Joint) -> Text {
  queue = state.stakes.queue_at_end(state.railway)
  shapes = Shape.all.filter(shape => find_in_reach(queue, shape.kind) is not none)
  shapes.map(shape => priced(shape, state.country.timber_for(Piece { start, shape }))).join(", ")
}

fn smoke(state: State, from: Square) -> Text {
  outposts = state.country.outposts_around(from).filter(it => not state.has_called_at(it.square))
  if outposts.is_empty() {
    return "There's no smoke in sight. We have called everywhere near here."
  }

  outposts.first_items(outposts_listed).map(outpost => sighting(outpost, from)).join("\n")
}

// The engine has never been beside this outpost, so its crate is still waiting.
fn sighting(outpost: Outpost, from: Square) -> Text {
  "Smoke at {reports.place(outpost.square)}, {reports.bearing(from, outpost.square)}: {outpost.name}, with {reports.supplies(outpost.supplies)}. Its crate goes {crate_heading(outpost.square).name}."
}
