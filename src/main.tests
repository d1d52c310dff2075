// These tests run the real main on a simulated network, disk and clock.
import tasks
import server/scenarios { checkpoint, close, power_loss, send_sigterm, start, wait, write_bytes }

with scenarios

fn with_server(scenario: fn()) {
  scenarios.run(main, settings: ["--listen", "127.0.0.1:8090", "--seed", "1"], scenario)
}

// Sends text on the named connection, which stays open, and returns what arrives next.
fn send(connection: Str, text: Str) -> Text {
  write_bytes(connection, text, 1s).bytes().utf8_lossy()
}

fn board(name: Str) {
  expect send(name, "{name}\n").contains("Welcome aboard, {name}.")
}

test "the crew hears who comes, speaks and goes" {
  with_server(() => {
    board("ann")
    board("bo")
    expect send("bo", "say Lake ahead!\n") == "You say: Lake ahead!\n"
    expect send("bo", "dance\n") == "No: that isn't a command. Try `help`.\n"
    expect send("bo", "quit\n") == "You step down.\n"
    close("bo")
    expect send("ann", "") == "* bo climbs aboard.\n* bo says: Lake ahead!\n* bo steps down.\n"
  })
}

test "a name is held until its player leaves" {
  with_server(() => {
    board("ann")
    expect send("other", "Ann\r\n").contains("Someone aboard has that name.")
    expect send("other", "bo\r\n").contains("Welcome aboard, bo.")
    expect send("other", "crew\n") == "ann is on the deck.\nbo is on the deck.\n"

    close("ann")
    wait(1s)
    board("ann")
    expect write_bytes("ann", "quit\n", 1s).is_closed()
  })
}

test "when several players ask for one name at once, only one gets it" {
  with_server(() => {
    replies = simulate(only: [], () => tasks.map_index(3, i => send("client-{i}", "ann\n")))
    expect replies.count(reply => reply.contains("Welcome aboard")) == 1
  })
}

test "a first line that can't be a name closes the connection" {
  with_server(() => {
    reply = write_bytes(
      "stranger",
      each("EHLO mail\ncrew\n", "\ncrew\n", "POST / HTTP/1.1\r\ncrew\n"),
      1s,
    )
    expect reply.is_closed()
    expect not reply.contains("Welcome")
  })
}

test "a shutdown doesn't wait for an idle player" {
  with_server(() => {
    board("ann")
    since = checkpoint()
    send_sigterm()
    expect since.exit_codes() == [0]
    expect checkpoint().at - since.at < 1000
  })
}

// Sends a command once the player has heard all the news so far, and returns its reply.
fn ask(name: Str, command: Str) -> Text {
  _ = write_bytes(name, "", 10ms)
  send(name, "{command}\n")
}

test "the engine runs to the end of the track, and stops there by itself" {
  with_server(() => {
    board("ann")
    expect ask("ann", "go full") == "You set the throttle to full.\n"
    wait(30s)
    expect send("ann", "")
      == "* Only 4 rails ahead!\n* The engine stands at the end of the track.\n"
    expect ask("ann", "status").contains("Engine at 5 0, standing, throttle full.")
  })
}

test "time stands still while nobody is aboard, or nobody types" {
  with_server(() => {
    board("ann")
    _ = send("ann", "go slow\nquit\n")
    close("ann")
    wait(3m)
    board("ann")
    expect ask("ann", "status").contains("Day 1. Engine at 0 0")

    // Half a day passes, and then five more after the last line.
    wait(30s)
    _ = ask("ann", "crew")
    wait(10m)
    expect ask("ann", "status").contains("Day 6.")
  })
}

test "the journey survives a power failure, and keeps its seed" {
  with_server(() => {
    board("ann")
    _ = ask("ann", "go")
    wait(30s)
    before = ask("ann", "status")

    power_loss()
    start(["--listen", "127.0.0.1:8090"])
    board("bo")
    expect ask("bo", "status") == before
  })
}
