// Moves the journey on, one tick each second, while the crew is awake.
import semaphore
import tasks
import ./crew
import ./news
import ./notices { Notice }
import ./reports
import ./state { State }

const tick_time = 1s

// A tick holds this from when it asks whether a party is out until it has been saved.
pub shared port TickLock = semaphore.Semaphore

pub fn new_lock() -> semaphore.Semaphore { semaphore.Semaphore.new(1) }

// Runs `f` while no tick is under way. At any other time, the saved journey may show a standing
// engine that a tick has already moved. It fails only as `f` does, or if the task is canceled.
pub fn between_ticks<E>(f: fn() fails E) { semaphore.with_permit(TickLock, () => f()) }

fn tick(has_time_stood_still: Bool) {
  // **The engine is held exactly when a party is out as the tick begins.**
  claim before State.tick(_, is_held) {
    any crew.party_leader() returned leader { is_held == (leader is not none) }
  }

  is_party_out = crew.party_leader() is not none
  news.change_and_tell((edit state) => {
    var notices = state.tick(is_party_out).map(event => Notice { news: reports.news(event) })
    if has_time_stood_still { notices.insert(0, Notice { news: "Time moves on again." }) }
    notices
  })
}

pub fn run() {
  var is_failing = false
  while tasks.sleep(tick_time) is :woke {
    if not crew.is_awake() { continue }
    semaphore.with_permit(TickLock, () => tick(is_failing)) catch e {
      if not is_failing and not tasks.is_canceled() {
        Log.line("can't save a tick: {e}")
        news.tell_everyone("Time stands still until the journey can be saved again.")
      }

      is_failing = true
      continue
    }

    is_failing = false
  }
}
