// Moves the journey on, one tick each second, while the crew is awake.
import semaphore
import tasks
import ./crew
import ./news
import ./notices { Notice }
import ./reports
import ./state { State }

const tick_time = 1s

// A tick holds this from when it asks whether a party is out until it has been saved.
pub shared port TickLock = semaphore.Semaphore

pub fn new_lock() -> semaphore.Semaphore { semaphore.Semaphore.new(1) }

// Runs `f` once any tick that's under way has ended, and lets no other begin. Without the lock, the
// saved journey may show a standing engine that a tick has already moved. It fails only as `f`
// does, or if the task is canceled.
pub fn with_tick_lock<E>(f: fn() fails E) { semaphore.with_permit(TickLock, () => f()) }

fn tick(has_time_stood_still: Bool) {
  // **The engine is held exactly when a party is out as the tick begins.**
  claim before State.tick(_, is_held) {
    any crew.party_leader() returned leader { is_held == (leader is not none) }
  }

  is_party_out = crew.party_leader() is not none
  news.change_and_tell((edit state) => {
    var notices = state.tick(is_party_out).map(event => Notice { news: reports.news(event) })
    if has_time_stood_still { notices.insert(0, Notice { news: reports.time_moves_on }) }
    notices
  })
}

pub fn run() {
  var has_time_stood_still = false  // Whether the last tick couldn't be saved.
  while tasks.sleep(tick_time) is :woke {
    if not crew.is_awake() { continue }
    with_tick_lock(() => tick(has_time_stood_still)) catch e {
      if not has_time_stood_still and not tasks.is_canceled() {
        Log.line("can't save a tick: {e}")
        news.tell_everyone(reports.time_stands_still)
      }

      has_time_stood_still = true
      continue
    }

    has_time_stood_still = false
  }
}
