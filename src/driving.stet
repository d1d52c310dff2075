// Changes to the throttle, the halt and the engine, which everyone hears of in one order.
import server/rules
import ./crew
import ./notices { Notice }
import ./state { State, database }

// Saves `f` as one change. The crew is then told its notices, and first any from earlier changes.
pub inline fn change<E: Copy + Owned>(f: pure fn(edit State) -> List<Notice> fails E) {
  last_told = crew.last_told()
  database.change(rules.no_caller(), (state, _) => {
    notices = f(edit state)
    state.noticeboard.post(notices, last_told)
  })

  crew.tell_from(database.state().noticeboard)
}
