// A player leads the villagers out from the deck to gather timber.
import error
import server/listener { Connection }
import server/rules
import ./crew { AlreadyOut, Member }
import ./session
import ./state { StillRolling, database }

const foraging_time = 5s

// Returns the reply. A failure ends the connection, and leaving the crew then ends the party.
pub fn run(edit connection: Connection, member: Member) -> Text {
  session.walk_to(edit connection, member, :deck)
  set_out(member) catch e {
    return match e {
      AlreadyOut(party) => "No: the villagers are already out with {party.leader}."
      StillRolling(_) => "No: the engine has to be standing for that."
    }
  }

  session.spend_time(edit connection, member, foraging_time)
  come_back(member)
}

fn set_out(member: Member) {
  if database.state().railway.speed > 0 { fail StillRolling {} }
  member.begin_party()
}

fn come_back(member: Member) -> Text {
  timber = database.change(rules.no_caller(), (state, _) => state.forage()) catch e {
    member.end_party()
    match e {
      StillRolling(_) => return "No: the engine has to be standing for that."
      error.Error(failure) => {
        if failure.had_no_effect() { crew.tell_everyone(crew.empty_handed) }
        return "No: {session.unsaved(failure)}."
      }
    }
  }

  member.end_party()
  deed = "led the villagers out, and brought back {timber} timber."
  member.tell_others(deed)
  "You {deed}"
}
