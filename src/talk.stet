// Handles one player's connection.
import error
import net
import server/listener
import ./crew { Member }
import ./foraging
import ./geometry { Square }
import ./jobs
import ./maps
import ./motion { Throttle }
import ./names { Name }
import ./news
import ./protocol { Command }
import ./refusals
import ./reports
import ./session { max_line_size }
import ./state { BadHalt, State, database, view_around }

// These take time so that one player can't drown out the rest.
const speaking_time = 500ms
const order_time = 500ms  // To set the throttle or a halt.

const banner: Str = """
  THE LAST FORTY RAILS
          _    _^_   _^_    ___  o O
         |_|__|_#_|_|_#_|__|_ |_||_
         |__________________________\\
    . .  ==O=O====O=O====O=O====O=O========  . .
  What's your name?

  """

const advice: Str = """
  We own forty rails, and the village is hungry. Steer for the outposts' smoke:
  `survey` ahead, `lay` track and `go`, then `lift` it behind and `pass` it forward.
  `load` a crate at an outpost, and hurry it to its destination to win renown.
  `help` lists the commands.
  """

pub const options: listener.Options = listener.Options {
  max_connections: 200,
  idle_timeout: 30m,
  shutdown_timeout: 4s,
  memory_per_connection: 256 << 10,
}

pub fn handle_connection(edit connection: listener.Connection) {
  connection.send(banner)
  member = sign_on(edit connection) else return
  connection.send("Welcome aboard, {member.name}.\n{advice}\n{status()}\n")
  crew.note_activity()
  loop {
    line = session.next_line(edit connection, member)
    crew.note_activity()
    command = protocol.parse(line) catch protocol.Unclear(e) {
      connection.send("{refusals.unclear(e)}\n")
      continue
    }

    obey(edit connection, member, command) catch error.Error(e) {
      connection.send("{session.unsaved(e)}\n")
    }

    if command is :quit { return }
  }
}

fn obey(edit connection: listener.Connection, member: Member, command: Command) {
  // **No other command than `go` or plain `stop` gives a throttle order.**
  claim before State.drive(_, ordered) { command == :drive(ordered) }

  reply: Text = match command {
    :nothing => return
    :help => protocol.help
    :crew => crew.roll_call()
    :say(words) => {
      session.spend_time(edit connection, member, speaking_time)
      news.tell_others(member, "says: {words}")
      "You say: {words}"
    }
    :quit => "You step down."
    :status => status()
    :village => reports.village(database.state())
    :freight => reports.freight(database.state())
    :look => {
      journey = database.state()
      view = maps.close_view(journey, view_around(journey.railway.front_square()))
      "{view}\n{maps.legend}\n{reports.railhead(journey)}"
    }
    :look_at(square) => maps.close_view(database.state(), view_around(square))
    :map => maps.journey(database.state())
    :forage => foraging.run(edit connection, member)
    :work(job) => jobs.run(edit connection, member, job)

    // If an order is obeyed, its reply comes with the news.
    :drive(throttle) => return order_throttle(edit connection, member, throttle)
    :stop_at(square) => return order_halt(edit connection, member, square) catch BadHalt(reason) {
      connection.send("{refusals.bad_halt(reason, square)}\n")
    }
  }

  connection.send("{reply}\n")
}

fn order_throttle(edit connection: listener.Connection, member: Member, throttle: Throttle) {
  session.spend_time(edit connection, member, order_time)
  notice = news.notice_of_order(member, "the throttle to {throttle.name}")
  news.change_and_tell((edit state) => {
    state.drive(throttle)
    [notice]
  })
}

// Like work, it's refused at once if it can't be obeyed, and is judged again when its time is up.
fn order_halt(edit connection: listener.Connection, member: Member, square: Square) {
  database.state().check_halt(square)
  session.spend_time(edit connection, member, order_time)
  notice = news.notice_of_order(member, "a halt at {reports.place(square)}")
  news.change_and_tell((edit state) => {
    state.set_halt(square)
    [notice]
  })
}

fn status() -> Text { reports.status(database.state(), crew.party_leader()) }

// Returns none after a line that can't be a name, since that client may be speaking some other
// protocol, and its later lines mustn't run as commands.
fn sign_on(edit connection: listener.Connection) -> Member? {
  loop {
    connection.mark_idle()
    line = connection.read_line(max_line_size).utf8_lossy()
    name = Name.of(line.trim().lower_ascii()) else {
      connection.send(
        "A name is one word of up to 16 plain letters (a to z) or digits. Come again.\n"
      )
      return none
    }

    if crew.join(name) is some(member) { return member }
    connection.send("Someone aboard has that name. What else do they call you?\n")
  }
}

pub fn send_goodbye(socket: net.Conn, reason: listener.EndReason) {
  goodbye = match reason {
    :full => "There's no room aboard. Try again later.\n"
    :idle => "You doze off, and are put to bed.\n"
    :draining => "The server is stopping.\n"
    :too_long => "That line is too long.\n"
    :stopped(_) | :closed | :aborted => return
  }

  _ = Net.write(socket, goodbye)
}
