// Moves the journey on, one tick each second, while the crew is awake.
import tasks
import server/rules
import ./crew
import ./reports
import ./state { database }

const tick_time = 1s

pub fn run() {
  var is_failing = false
  while tasks.sleep(tick_time) is :woke {
    if not crew.is_awake() { continue }
    events = database.change(rules.no_caller(), (state, _) => state.tick()) catch e {
      if not is_failing and not tasks.is_canceled() {
        Log.line("can't save a tick: {e}")
        crew.tell_everyone("Time stands still until the journey can be saved again.")
      }

      is_failing = true
      continue
    }

    is_failing = false
    for event in events { crew.tell_everyone(reports.news(event)) }
  }
}
