// Work that takes a player's time. They walk to the job's post, and then do it one task at a time.
// Each task is a change of its own, so the others can work and the engine can roll in between.
import error
import server/listener { Connection, EndReason }
import server/rules
import ./crew { Member, Post }
import ./freight { Hitch }
import ./geometry
import ./protocol { Job }
import ./railway { Snag, rail_count }
import ./refusals
import ./reports
import ./session
import ./stakes { BadRoute }
import ./state { Deed, State, StillRolling, Task, database }
import ./survey
import ./village { TooLittleTimber }

const task_time = 400ms
const crate_time = 2s

// One more crate can make a pace cost more coal than there is, and no tick would report that.
data Outcome { deed: Deed, has_coal_run_out: Bool }

// Does as much of the job as can be done, and returns the reply.
pub fn run(edit connection: Connection, member: Member, job: Job) -> Text {
  // **The crew hears of any work that's done,** even if the player has gone before the job ends.
  claim after do_task returned _ { Member.tell_others called }

  // **Everyone is told if a task has left the village out of coal,** and not otherwise.
  claim after do_task returned outcome {
    if outcome.has_coal_run_out { crew.tell_everyone called }
  }

  claim before crew.tell_everyone {
    any do_task returned outcome { outcome.has_coal_run_out }
  }

  planned = tasks_for(job, database.state())
  if planned.is_empty() {
    if job is :drop(_) { return refusals.hitch(:not_aboard) }
    return refusals.nothing_to_lay
  }

  session.walk_to(edit connection, member, post_for(job))

  var done = List<Deed>(), refusal: Text? = none, ending: EndReason? = none
  var has_coal_run_out = false
  for task in planned {
    outcome = do_task(edit connection, member, task) catch e {
      refusal = match e {
        // A job with no count is meant to go on until it runs out of rails.
        Snag(_) if not done.is_empty() and job is :lift(none) | :pass(none) => none
        Snag(snag) => refusals.snag(snag)
        TooLittleTimber(lack) => refusals.too_little_timber(lack)
        BadRoute(reason) => refusals.bad_route(reason)
        StillRolling(_) => refusals.still_rolling
        Hitch(hitch) => refusals.hitch(hitch)
        error.Error(failure) => session.unsaved(failure)
        EndReason(reason) => {
          ending = reason
          none
        }
      }

      break
    }

    done.push(outcome.deed)
    if outcome.has_coal_run_out { has_coal_run_out = true }
  }

  var lines = List<Text>()
  if not done.is_empty() {
    account = reports.work(done, database.state().country)
    member.tell_others(account)
    lines.push("You {account}")
  }

  if has_coal_run_out { crew.tell_everyone(reports.news(:out_of_coal)) }
  if ending is some(reason) { fail reason }
  if refusal is some(line) { lines.push(line) }
  match job {
    :lay(_) | :lay_exactly(_) | :lay_stakes | :undo =>
      lines.push(reports.railhead(database.state()))
    :survey | :stake(_) | :unstake(_) => if refusal is none {
      lines.push(survey.report(database.state()))
    }
    :lift(_) | :pass(_) | :load | :drop(_) => {}
  }

  lines.join("\n")
}

// A task that can't be done is refused at once. Any other is done when its time has been spent, if
// it still can be, so a player who hangs up gets nothing early.
fn do_task(edit connection: Connection, member: Member, task: Task) -> Outcome {
  claim if succeeds {
    any take_effect returned outcome { outcome == result }
  }

  var trial = copy database.state().value

  // allow(lost-edit): this is only to see whether it's refused.
  _ = trial.perform(task, crew.party_leader())

  session.spend_time(edit connection, member, time_for(task))
  party_leader = crew.party_leader()
  database.change(rules.no_caller(), (state, _) => take_effect(edit state, task, party_leader))
}

fn take_effect(edit state: State, task: Task, party_leader: Text?) -> Outcome {
  // **Only a load runs the village out of coal,** if it could pay for a pace just before, and can't
  // with one more crate.
  spec pace = 4 + 2 * old state.freight.aboard.size
  claim if succeeds {
    result.has_coal_run_out == (task is :load and pace <= old state.village.coal < pace + 2)
  }

  had_coal = not state.is_out_of_coal()
  deed = state.perform(task, party_leader)
  Outcome { deed, has_coal_run_out: had_coal and state.is_out_of_coal() }
}

fn time_for(task: Task) -> Duration {
  if task is :load | :drop(_) { crate_time } else { task_time }
}

fn post_for(job: Job) -> Post {
  match job {
    :lift(_) => :stern
    :pass(_) | :load | :drop(_) => :deck
    :lay(_) | :lay_exactly(_) | :lay_stakes | :undo | :survey | :stake(_) | :unstake(_) => :bow
  }
}

// A route is placed once, from where the railhead is now. If someone else moves the railhead
// meanwhile, the next piece is refused because it doesn't join, and isn't laid somewhere unplanned.
// Likewise, laying along the stakes stops at the first piece that's no longer staked next.
fn tasks_for(job: Job, state: State) -> List<Task> {
  match job {
    :lift(count) => List.filled(count else rail_count, Task.lift)
    :pass(count) => List.filled(count else rail_count, Task.pass)
    :lay(route) =>
      geometry.trace_route(state.railway.railhead(), route).map(piece => Task.lay(piece))
    :lay_exactly(piece) => [:lay(piece)]
    :lay_stakes => state.stakes.pieces.map(piece => Task.lay_stake(piece))
    :survey => [:survey]
    :stake(route) => [:stake(geometry.trace_route(state.stakes.end(state.railway), route))]
    :unstake(count) => [:unstake(count)]
    :undo => [:take_back]
    :load => [:load]
    :drop(number) if state.freight.aboard.any(crate => crate.number == number) => [:drop(number)]
    :drop(_) => []
  }
}

// Only proofs use this. It does one task of a job that was taken up `earlier`, since when the rest
// of the crew may have done anything.
pub fn do_planned_task(job: Job, earlier: State, index: Size, edit state: State) {
  proved require index < tasks_for(job, earlier).size

  // **Plain `lay` lays only the piece that's staked next, and leaves the other stakes standing.**
  claim if succeeds and job is :lay_stakes {
    was = old state.stakes.pieces
    was.size > 0 and state.railway.track.last()?.piece == was[0] and state.stakes.pieces == was[1..]
  }

  // **Plain `unstake` leaves no stakes.**
  claim if succeeds and job is :unstake(none) { state.stakes.pieces.is_empty() }

  // **`drop N` throws away the crate whose number is N, and no other.**
  claim if succeeds and job is :drop(number) {
    was = old state.freight.aboard
    any i, crate in was {
      crate.number == number and state.freight.aboard == was[..i] + was[i + 1..]
    }
  }

  _ = state.perform(tasks_for(job, earlier)[index])
}
