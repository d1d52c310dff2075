// Handles one player's connection.
import net
import server/listener
import ./crew { Member, Name }

const max_line_size = 400

pub const options: listener.Options = listener.Options {
  max_connections: 200,
  idle_timeout: 30m,
  shutdown_timeout: 4s,
  memory_per_connection: 256 << 10,
}

pub fn handle_connection(edit connection: listener.Connection) {
  connection.send("THE LAST FORTY RAILS\nWhat's your name?\n")
  member = sign_on(edit connection) else return
  connection.send("Welcome aboard, {member.name}.\n")
  loop {
    connection.mark_idle()
    match connection.read_line(max_line_size).utf8_lossy().trim() {
      "crew" => connection.send("{crew.roll_call()}\n")
      "quit" => return connection.send("You step down.\n")
      else => connection.send("No: that isn't a command.\n")
    }
  }
}

// Returns none after a line that can't be a name, since that client may be speaking some other
// protocol, and its later lines mustn't run as commands.
fn sign_on(edit connection: listener.Connection) -> Member? {
  loop {
    connection.mark_idle()
    line = connection.read_line(max_line_size).utf8_lossy()
    name = Name.of(line.trim().lower_ascii()) else {
      connection.send("A name is one word of up to 16 letters or digits. Come again.\n")
      return none
    }

    if crew.join(name) is some(member) { return member }
    connection.send("Someone aboard has that name. What else do they call you?\n")
  }
}

pub fn send_goodbye(socket: net.Conn, reason: listener.EndReason) {
  goodbye = match reason {
    :full => "There's no room aboard. Try again later.\n"
    :idle => "You doze off, and are put to bed.\n"
    :draining => "The server is stopping.\n"
    :too_long => "That line is too long.\n"
    :stopped(_) | :closed | :aborted => return
  }

  _ = Net.write(socket, goodbye)
}
