// A player leads the villagers out from the deck to gather timber, and the engine waits for them.
import error
import tasks
import server/listener { Connection, EndReason }
import server/rules
import server/saved_state
import ./clock
import ./crew { AlreadyOut, Member }
import ./news
import ./refusals
import ./reports
import ./session
import ./state { State, StillRolling, database }

const foraging_time = 5s

// Returns the reply. A failure ends the connection, and leaving the crew then ends the party.
pub fn run(edit connection: Connection, member: Member) -> Text {
  // **Timber is only gathered by a party that has gone out,** and it brings at most one load.
  claim before State.forage(_) { Member.begin_party returned _ }
  claim saved_state.Database.change.calls.size <= 1

  session.walk_to(edit connection, member, :deck)
  set_out(member) catch e {
    return match e {
      AlreadyOut(party) => refusals.already_out(party)
      StillRolling(_) => refusals.still_rolling
      tasks.CancelReason(_) => fail EndReason.draining
    }
  }

  // The party has a task of its own, so a leader who stops reading can't keep the engine waiting.
  (_, reply) = tasks.all(
    () => session.spend_time(edit connection, member, foraging_time),
    () => gather(member),
  )
  reply else fail EndReason.draining
}

fn set_out(member: Member) {
  check_may_set_out()  // so that a refusal doesn't wait for the disk
  clock.with_tick_lock(() => {
    check_may_set_out()
    member.begin_party()
  })
}

fn check_may_set_out() {
  if crew.party_leader() is some(leader) { fail AlreadyOut { leader } }
  if database.state().railway.speed > 0 { fail StillRolling {} }
}

// Returns none if the leader goes, or the server stops, before the time is up. After that, neither
// interrupts the save.
fn gather(member: Member) -> Text? {
  if tasks.sleep(foraging_time) is not :woke or listener.is_draining() { return none }
  as_cleanup(() => come_back(member))
}

fn come_back(member: Member) -> Text {
  // **The party ends whether or not its timber is saved,** and the crew hears of any that is.
  claim Member.end_party called
  claim after saved_state.Database.change returned _ { news.tell_others called }

  timber = database.change(rules.no_caller(), (state, _) => state.forage()) catch e {
    member.end_party()
    match e {
      StillRolling(_) => panic("the engine left without its villagers")
      error.Error(failure) => {
        if failure.had_no_effect() { news.tell_everyone(crew.empty_handed) }
        return session.unsaved(failure)
      }
    }
  }

  member.end_party()
  account = reports.forage(timber)
  news.tell_others(member, account)
  "You {account}"
}
