// Coming aboard, talking and leaving.
import tasks
import server/scenarios { checkpoint, close, send_sigterm, wait, write_bytes }
import ./helpers { ask, board, send, three_names, with_crew, with_server }

with scenarios

test "the crew hears who comes, speaks and goes" {
  with_server(() => {
    board("ann")
    board("bo")
    expect send("bo", "say Lake ahead!\n") == "You say: Lake ahead!\n"
    expect send("bo", "dance\n") == "No: that isn't a command. Try `help`.\n"
    expect send("bo", "quit\n") == "You step down.\n"
    close("bo")
    expect send("ann", "") == "* bo climbs aboard.\n* bo says: Lake ahead!\n* bo steps down.\n"
  })
}

test "a line of 400 bytes is heard in full, and a longer one ends the connection" {
  with_crew(["ann", "bo"], () => {
    words = "x".repeat(396)
    expect ask("ann", "say {words}") == "You say: {words}\n"
    expect send("bo", "") == "* ann says: {words}\n"
    expect ask("ann", "say {words}x") == "That line is too long.\n"
    expect send("bo", "") == "* ann steps down.\n"
  })
}

test "a shutdown doesn't wait for an idle player" {
  with_crew(["ann"], () => {
    since = checkpoint()
    send_sigterm()
    expect since.exit_codes() == [0]
    expect checkpoint().at - since.at < 1000
  })
}

// ## Names

test "a name is held until its player leaves" {
  with_crew(["ann"], () => {
    expect send("other", "Ann\r\n").contains("Someone aboard has that name.")
    expect send("other", "bo\r\n").contains("Welcome aboard, bo.")
    expect send("other", "crew\n") == "ann is on the deck.\nbo is on the deck.\n"

    close("ann")
    wait(1s)
    board("ann")
    expect write_bytes("ann", "quit\n", 1s).is_closed()
  })
}

test "when several players ask for one name at once, only one gets it" {
  with_server(() => {
    replies = simulate(only: [], () => tasks.map_index(3, i => send("client-{i}", "ann\n")))
    expect replies.count(reply => reply.contains("Welcome aboard")) == 1
  })
}

test "a first line that can't be a name closes the connection" {
  with_server(() => {
    reply = write_bytes(
      "stranger",
      each("EHLO mail\ncrew\n", "\ncrew\n", "POST / HTTP/1.1\r\ncrew\n"),
      1s,
    )
    expect reply.is_closed()
    expect not reply.contains("Welcome")
  })
}

test "a player whose name isn't allowed is told which letters are" {
  with_crew(three_names, () => {
    reply = write_bytes("stranger", "{each("José", "", "mary ann", "abcdefghijklmnopq")}\n", 1s)
    advice = "A name is one word of up to 16 plain letters (a to z) or digits. Come again."
    expect reply.bytes().ends_with("What's your name?\n{advice}\n")
    expect reply.is_closed()
    expect send("jose", "Jose\n").contains("Welcome aboard, jose.")
  })
}

// ## What a newcomer is taught

test "the welcome and the help teach the goal" {
  with_server(() => {
    welcome = send("ann", "ann\n")
    for word in ["`load`", "crate", "renown"] { expect welcome.contains(word) }
    help = ask("ann", "help")
    for word in ["  load ", "  drop N ", "  freight ", "legendary"] { expect help.contains(word) }
  })
}

test "the help teaches halts" {
  with_crew(["ann", "bo"], () => {
    help = ask("ann", "help")
    for words in ["  stop at X Y ", "clear any halt"] { expect help.contains(words) }
  })
}
