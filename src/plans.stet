// What each job consists of: its tasks, and the post where they're done.
import ./crew { Post }
import ./geometry
import ./protocol { Job }
import ./railway { rail_count }
import ./state { State, Task }

// Why a job is refused as it's taken up, before its player has walked anywhere.
pub type NothingToDo = no_stakes_to_lay | no_such_crate

// A route is placed once, from where the railhead is now. If someone else moves the railhead
// meanwhile, the next piece is refused because it doesn't join, and isn't laid somewhere unplanned.
// Likewise, laying along the stakes stops at the first piece that's no longer staked next.
pub fn tasks_for(job: Job, state: State) -> List<Task> fails NothingToDo {
  match job {
    :lift(count) => List.filled(count else rail_count, Task.lift)
    :pass(count) => List.filled(count else rail_count, Task.pass)
    :lay(route) =>
      geometry.trace_route(state.railway.railhead(), route).map(piece => Task.lay(piece))
    :lay_exactly(piece) => [:lay(piece)]
    :lay_stakes if state.stakes.pieces.is_empty() => fail NothingToDo.no_stakes_to_lay
    :lay_stakes => state.stakes.pieces.map(piece => Task.lay_stake(piece))
    :survey => [:survey]
    :stake(route) => [:stake(geometry.trace_route(state.stakes.end(state.railway), route))]
    :unstake(count) => [:unstake(count)]
    :undo => [:take_back]
    :load => [:load]
    :drop(number) if state.freight.aboard.any(crate => crate.number == number) => [:drop(number)]
    :drop(_) => fail NothingToDo.no_such_crate
  }
}

pub fn post_for(job: Job) -> Post {
  match job {
    :lift(_) => :stern
    :pass(_) | :load | :drop(_) => :deck
    :lay(_) | :lay_exactly(_) | :lay_stakes | :undo | :survey | :stake(_) | :unstake(_) => :bow
  }
}

// Whether the job is meant to go on until it runs out of rails.
pub fn is_open_ended(job: Job) -> Bool { job is :lift(none) | :pass(none) }

// Only proofs use this. It does one task of a job that was taken up `earlier`, since when the rest
// of the crew may have done anything.
pub fn do_planned_task(job: Job, earlier: State, index: Size, edit state: State) {
  // **Plain `lay` lays only the piece that's staked next, and leaves the other stakes standing.**
  claim if succeeds and job is :lay_stakes {
    was = old state.stakes.pieces
    was.size > 0 and state.railway.track.last()?.piece == was[0] and state.stakes.pieces == was[1..]
  }

  // **Plain `unstake` leaves no stakes.**
  claim if succeeds and job is :unstake(none) { state.stakes.pieces.is_empty() }

  // **`drop N` throws away the crate whose number is N, and no other.**
  claim if succeeds and job is :drop(number) {
    was = old state.freight.aboard
    any i, crate in was {
      crate.number == number and state.freight.aboard == was[..i] + was[i + 1..]
    }
  }

  _ = state.perform(tasks_for(job, earlier)[index])
}
