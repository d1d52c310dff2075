// Work that takes a player's time. They walk to the job's post, and then do it one task at a time.
// Each task is a change of its own, so the others can work and the engine can roll in between.
import error
import server/listener { Connection, EndReason }
import server/rules
import ./crew { Member }
import ./freight { Hitch }
import ./news
import ./plans
import ./protocol { Job }
import ./railway { Snag }
import ./refusals
import ./reports
import ./session
import ./stakes { BadRoute }
import ./state { Deed, State, StillRolling, Task, database }
import ./survey
import ./village { TooLittleTimber }

const task_time = 400ms
const crate_time = 2s

// What came of one task that was done: its deed, and whether that left the village out of coal.
// One more crate can make a pace cost more coal than there is, and no tick would report that.
data Outcome { deed: Deed, has_coal_run_out: Bool }

// How far a job got: what came of its tasks, and why it ended.
data Progress { deeds: List<Deed> = [], has_coal_run_out: Bool = false, ending: Ending = :finished }

type Ending = finished | refused(Text) | disconnected(EndReason)

// Does as much of the job as can be done, and returns the reply.
pub fn run(edit connection: Connection, member: Member, job: Job) -> Text {
  // **The crew hears of any work that's done,** even if the player has gone before the job ends.
  claim after do_task returned _ { news.tell_others called }

  // **Everyone is told if a task has left the village out of coal,** and not otherwise.
  claim after do_task returned outcome {
    if outcome.has_coal_run_out { news.tell_everyone called }
  }

  claim before news.tell_everyone {
    any do_task returned outcome { outcome.has_coal_run_out }
  }

  planned = plans.tasks_for(job, database.state()) catch reason {
    return refusals.nothing_to_do(reason)
  }

  session.walk_to(edit connection, member, plans.post_for(job))
  progress = do_tasks(edit connection, member, planned, plans.is_open_ended(job))
  tell_crew(member, progress)
  if progress.ending is :disconnected(reason) { fail reason }
  reply(job, progress, database.state())
}

fn tell_crew(member: Member, progress: Progress) {
  if not progress.deeds.is_empty() {
    news.tell_others(member, reports.work(progress.deeds, database.state().country))
  }

  if progress.has_coal_run_out { news.tell_everyone(reports.news(:out_of_coal)) }
}

// What was done, then any refusal, and then what the player needs to see to go on.
fn reply(job: Job, progress: Progress, state: State) -> Text {
  var lines = List<Text>()
  if not progress.deeds.is_empty() {
    lines.push("You {reports.work(progress.deeds, state.country)}")
  }

  if progress.ending is :refused(refusal) { lines.push(refusal) }
  match job {
    :lay(_) | :lay_exactly(_) | :lay_stakes | :undo => lines.push(reports.railhead(state))
    :survey | :stake(_) | :unstake(_) => if progress.ending is :finished {
      lines.push(survey.report(state))
    }
    :lift(_) | :pass(_) | :load | :drop(_) => {}
  }

  lines.join("\n")
}

// ## Tasks

// Does the tasks in order, up to the first that fails.
fn do_tasks(
  edit connection: Connection,
  member: Member,
  planned: [Task],
  is_open_ended: Bool,
) -> Progress {
  var progress = Progress {}
  for task in planned {
    outcome = do_task(edit connection, member, task) catch e {
      progress.ending = match e {
        Snag(_) if is_open_ended and not progress.deeds.is_empty() => :finished
        Snag(snag) => :refused(refusals.snag(snag))
        TooLittleTimber(lack) => :refused(refusals.too_little_timber(lack))
        BadRoute(reason) => :refused(refusals.bad_route(reason))
        StillRolling(_) => :refused(refusals.still_rolling)
        Hitch(hitch) => :refused(refusals.hitch(hitch))
        error.Error(failure) => :refused(session.unsaved(failure))
        EndReason(reason) => :disconnected(reason)
      }

      break
    }

    progress.deeds.push(outcome.deed)
    if outcome.has_coal_run_out { progress.has_coal_run_out = true }
  }

  progress
}

// A task that can't be done is refused at once. Any other is done when its time has been spent, if
// it still can be, so a player who hangs up gets nothing early.
fn do_task(edit connection: Connection, member: Member, task: Task) -> Outcome {
  claim if succeeds {
    any take_effect returned outcome { outcome == result }
  }

  var trial = copy database.state().value

  // allow(lost-edit): this is only to see whether it's refused.
  _ = trial.perform(task, crew.party_leader())

  session.spend_time(edit connection, member, time_for(task))
  party_leader = crew.party_leader()
  database.change(rules.no_caller(), (state, _) => take_effect(edit state, task, party_leader))
}

fn take_effect(edit state: State, task: Task, party_leader: Text?) -> Outcome {
  // **Only a load runs the village out of coal,** if it could pay for a pace just before, and can't
  // with one more crate.
  spec pace = 4 + 2 * old state.freight.aboard.size
  claim if succeeds {
    result.has_coal_run_out == (task is :load and pace <= old state.village.coal < pace + 2)
  }

  had_coal = not state.is_out_of_coal()
  deed = state.perform(task, party_leader)
  Outcome { deed, has_coal_run_out: had_coal and state.is_out_of_coal() }
}

fn time_for(task: Task) -> Duration {
  if task is :load | :drop(_) { crate_time } else { task_time }
}
