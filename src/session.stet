// A player's side of a connection, on which replies and news are kept in order.
import error
import server/listener { Connection }
import ./crew { Member, Post }
import ./refusals

pub const max_line_size = 400
const walking_time = 1s  // From one post to the next.

// Waits for the player's next line, and passes on any news meanwhile.
pub fn next_line(edit connection: Connection, member: Member) -> List<u8> {
  loop {
    connection.send(member.take_news())
    connection.mark_idle()
    return connection.read_line_or(max_line_size, member.news_signal(), () => member.has_news())
      else continue
  }
}

// Keeps the player busy for a while. They still hear the news, and what they type waits its turn.
pub fn spend_time(edit connection: Connection, member: Member, time: Duration) {
  done_at = Clock.monotonic() + time
  loop {
    connection.send(member.take_news())
    connection.flush()
    connection.mark_idle()
    if listener.is_draining() { fail listener.EndReason.draining }
    left = done_at - Clock.monotonic()
    if left <= 0s { return }

    // A client that has finished sending may still be reading, so :peer_closed isn't the end.
    _ = connection.wait_for(member.news_signal(), left, () => member.has_news())
  }
}

pub fn walk_to(edit connection: Connection, member: Member, post: Post) {
  spend_time(edit connection, member, walking_time * member.walk_to(post))
}

// Logs why a change failed, and returns what the player is told.
pub fn unsaved(failure: error.Error) -> Text {
  Log.line("can't save a change: {failure}")
  if failure.had_no_effect() { refusals.not_saved } else { refusals.maybe_not_saved }
}
