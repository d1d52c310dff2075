// How to send news. It all ends in each player's queue in crew, which session sends on to them, and
// it gets there in one of two ways.
//
// - Most news is told once its cause has been saved, by `tell_everyone` or `tell_others`. Changes
//   that are saved together may return in any order, so their news may come in any order too.
// - News of a throttle order, a halt or a tick would mislead if it did. So it's posted as a notice
//   inside its own change, by `change_and_tell`. The claims in main.stet hold the code to that.
//
// crew itself tells of who comes, goes or leads a party out, as part of its own unsaved changes.
import server/rules
import ./crew { Member }
import ./notices { Notice, Reply }
import ./state { State, database }

// ## News that's told afterward

pub fn tell_everyone(news: Str) { crew.announce(news, except: none) }

// Tells the rest of the crew what this member has done, in words that follow their name.
pub fn tell_others(member: Member, account: Str) {
  crew.announce("{member.name} {account}", except: member.name)
}

// ## News that's kept in order

// Saves `f` as one change. The crew is then told its notices, and first any from earlier changes.
pub inline fn change_and_tell<E: Copy + Owned>(f: pure fn(edit State) -> List<Notice> fails E) {
  last_told = crew.last_told()
  database.change(rules.no_caller(), (state, _) => {
    notices = f(edit state)
    state.noticeboard.post(notices, last_told)
  })

  crew.announce_from(database.state().noticeboard)
}

// What the rest of the crew hears of this member's order to the driver, and the member's reply.
pub fn notice_of_order(member: Member, order: Str) -> Notice {
  Notice {
    news: "{member.name} sets {order}.",
    reply: Reply { to: member.name, text: "You set {order}." },
  }
}
