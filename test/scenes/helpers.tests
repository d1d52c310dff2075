// What the scenes share. A scene runs the real main on a simulated network, disk and clock, and
// each player's connection has that player's name.
import server/scenarios { close, power_loss, start, wait, write_bytes, write_bytes_until }
import /src/main

const address: Str = "127.0.0.1:8090"
pub const three_names: List<Text> = ["ann", "bo", "cy"]

// Drawn times are in quarters of a second, so that commands often meet each other and the ticks.
pub type Quarters = Int where 0 <= it <= 8

// ## The server

// Begins a new journey with seed 1, and nobody aboard.
pub fn with_server(scenario: fn()) {
  scenarios.run(main.main, settings: ["--listen", address, "--seed", "1"], scenario)
}

// Begins a new journey with these players aboard, on the deck, and no news unread.
pub fn with_crew(names: [Text], scenario: fn()) {
  with_server(() => {
    for name in names { board(name) }
    for name in names { skip_news(name) }
    scenario()
  })
}

// Puts a saved journey's files on the disk, and leaves it to the scenario to start the server.
pub fn with_on_disk(journey: [(Str, [u8])], scenario: fn()) {
  scenarios.run(main.main, autostart: false, () => {
    for (name, contents) in journey { scenarios.write_file("data/{name}", contents) }
    scenario()
  })
}

// Starts the server, with no seed, on the journey that its disk holds.
pub fn start_server() { start(["--listen", address]) }

// Cuts the power, and has ann board again a minute after the restart.
pub fn crash_and_return() {
  power_loss()
  start_server()
  close("ann")
  wait(1m)
  _ = hear_until("ann", "Railhead", "ann\n")
}

// ## Typing and listening

// Sends text on the named connection, which stays open, and returns what arrives next.
pub fn send(connection: Str, text: Str) -> Text {
  write_bytes(connection, text, 1s).bytes().utf8_lossy()
}

pub fn board(name: Str) {
  expect send(name, "{name}\n").contains("Welcome aboard, {name}.")
}

// Throws away whatever the player has yet to read.
pub fn skip_news(name: Str) { _ = write_bytes(name, "", 10ms) }

// Sends a command once the player has heard all the news so far, and returns its reply.
pub fn ask(name: Str, command: Str) -> Text {
  skip_news(name)
  send(name, "{command}\n")
}

// Sends a command that takes time, and returns its reply without the news that came meanwhile.
pub fn work(name: Str, command: Str) -> Text {
  // `say` marks the end of the reply, since commands are answered in order.
  heard = write_bytes_until(name, "{command}\nsay done\n", 1m, reply => reply.contains("You say"))
  lines = heard.bytes().utf8_lossy()
  lines.lines().filter(line => not line.starts_with("* ") and line != "You say: done").join("\n")
}

// Sends a command, and doesn't wait for its reply. Returns any news that had arrived.
pub fn begin(name: Str, command: Str) -> ignorable Text {
  write_bytes(name, "{command}\n", 1ms).bytes().utf8_lossy()
}

// Returns the reply to work that was begun earlier.
pub fn finish(name: Str) -> Text { work(name, "") }

// Sends text, and returns all that the player hears until these words.
pub fn hear_until(name: Str, words: Str, text: Str = "") -> Text {
  heard = write_bytes_until(name, text, 4m, reply => reply.contains(words))
  expect heard.contains(words)
  heard.bytes().utf8_lossy()
}

// Has ann give this order, and returns all that she hears on the way.
pub fn drive_to_the_end(order: Str) -> Text {
  hear_until("ann", "stands at the end of the track.\n", "{order}\n")
}

pub fn undo(name: Str, times: Int) {
  for _ in 0..times { expect work(name, "undo").starts_with("You took back the ") }
}

// ## Reading the reports

// The first line of `status`.
pub fn headline(name: Str) -> Text {
  status = ask(name, "status")
  status.lines().filter(line => line.starts_with("Day ")).join("\n")
}

// The rails at the bow, as `status` shows them.
pub fn bow(name: Str) -> Text {
  status = ask(name, "status")
  status.lines().filter_map(line => line.strip_prefix("Bow:   ")).join("\n")
}

pub fn freight(name: Str) -> Text { ask(name, "freight") }

// How each line of a reply that lists a crate begins, as in "2. For Bitter Halt".
pub fn listed(reply: Str) -> List<Text> {
  reply.lines().filter(line => line.contains(". For ")).map(line => "{line.cut_text(" at ").0}")
}
