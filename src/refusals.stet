// What a player is told when a command is refused. Each of these is a whole line.
import ./crew { AlreadyOut }
import ./freight { Hitch }
import ./geometry { Square }
import ./plans { NothingToDo }
import ./protocol { Unclear }
import ./railway { Snag }
import ./reports { in_reach, place }
import ./stakes { BadRoute }
import ./state { BadHalt }
import ./village { TooLittleTimber }

pub const still_rolling: Str = "No: the engine has to be standing for that."
pub const not_saved: Str = "No: that couldn't be saved, so it wasn't done."
pub const maybe_not_saved: Str = "No: that may not have been saved. Check `status`."

pub fn unclear(line: Unclear) -> Text { "No: {line.advice}." }

pub fn nothing_to_do(reason: NothingToDo) -> Text {
  match reason {
    :no_stakes_to_lay => "No: nothing is staked. Give a route, as in `lay ssl`."
    :no_such_crate => hitch(:not_aboard)
  }
}

pub fn snag(reason: Snag) -> Text {
  match reason {
    :under_a_wheel => "No: that rail is under a wheel."
    :needed_to_stop => "No: the engine needs that rail to stop on."
    :nothing_to_pass => "No: there's no rail at the stern."
    :does_not_join => "No: that piece doesn't join the last one."
    :square_taken => "No: our own track is in the way. Roll on, and lift it first."
    :out_of_reach(kind) => "No: there's no {kind.name} in reach."
  }
}

pub fn bad_route(reason: BadRoute) -> Text {
  match reason {
    :too_long => "No: a staked route can't be longer than the rails we own."
    :no_rail_for(number, piece, rails) => "No: piece {number} needs a {piece.shape.kind.name}, but in reach then will be {in_reach(rails)}."
    :no_stakes => "No: nothing is staked."
    :stakes_changed => "No: the stakes have changed since you began."
  }
}

pub fn bad_halt(reason: BadHalt, square: Square) -> Text {
  match reason {
    :not_ahead => "No: {place(square)} isn't on the route ahead."
    :too_fast => "No: the engine is going too fast to stop at {place(square)}."
  }
}

pub fn hitch(reason: Hitch) -> Text {
  match reason {
    :no_outpost => "No: there's no outpost here."
    :no_crate_left(outpost) => "No: {outpost} has no crate left."
    :villagers_out(leader) => "No: the villagers are out with {leader}."
    :no_room => "No: there's no room for another crate."
    :not_aboard => "No: that crate isn't aboard."
  }
}

pub fn too_little_timber(lack: TooLittleTimber) -> Text {
  "No: that takes {lack.needed} timber, and we have {lack.in_store}. Try `forage`."
}

pub fn already_out(party: AlreadyOut) -> Text {
  "No: the villagers are already out with {party.leader}."
}
