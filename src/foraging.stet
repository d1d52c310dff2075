// A player leads the villagers out from the deck to gather timber.
import server/listener { Connection }
import server/rules
import ./crew { Member }
import ./session
import ./state { StillRolling, database }

const foraging_time = 5s

// Returns the reply.
pub fn run(edit connection: Connection, member: Member) -> Text {
  session.walk_to(edit connection, member, :deck)
  {
    if database.state().railway.speed > 0 { fail StillRolling {} }
    session.spend_time(edit connection, member, foraging_time)
    bring_in_timber(member)
  } catch StillRolling(_) {
    "No: the engine has to be standing for that."
  }
}

fn bring_in_timber(member: Member) -> Text {
  timber = database.change(rules.no_caller(), (state, _) => state.forage())
  deed = "led the villagers out, and brought back {timber} timber."
  member.tell_others(deed)
  "You {deed}"
}
