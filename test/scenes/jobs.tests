// What all kinds of work have in common: they take time, are heard of and are saved.
import server/scenarios { close, power_loss, wait }
import ./helpers { ask, begin, board, send, skip_news, start_server, with_crew, work }
import ./landmarks { not_aboard }

with scenarios

// Each is a command, what the crew hears of it, a view, what that shows once it's done, and how
// long it takes a player who starts at the bow.
const kinds_of_work: List<(Text, Text, Text, Text, Duration)> = [
  ("lift 2", "lifted 2 rails", "status", "Stern: = = =\n", 2800ms),
  ("pass", "passed 1 rail", "status", "Stern: empty\n", 1400ms),
  ("lay ss", "laid straight, straight.", "status", "Railhead at 9 0", 800ms),
  ("undo", "took back the straight", "status", "Railhead at 6 0", 400ms),
  ("stake l", "staked 1 piece", "survey", "Staked: sl.", 400ms),
  ("unstake", "pulled up 1 stake", "survey", "Nothing is staked.", 400ms),
  ("forage", "brought back 2 timber", "status", "22 timber", 6s),
  ("go slow", "the throttle to slow", "status", "throttle slow", 500ms),
  ("stop at 7 0", "a halt at 7 0.", "status", " Halt at 7 0.\n", 500ms),
]

// Boards ann and bo, and gets a new journey to where any of that work can be done.
fn ready_for_any_work(scenario: fn()) {
  with_crew(["ann", "bo"], () => {
    _ = ask("ann", "go half")
    wait(20s)
    _ = work("ann", "stop\nlift 1\nlay s\nstake s")
    skip_news("bo")
    scenario()
  })
}

test "the player and the rest of the crew are told of each kind of work" {
  (command, deed, view, outcome, _) = kinds_of_work[each(0..kinds_of_work.size)]
  ready_for_any_work(() => {
    expect not work("bo", view).contains(outcome)
    expect work("ann", command).contains(deed)
    expect send("bo", "").contains(deed)
    expect work("bo", view).contains(outcome)
  })
}

test "no kind of work is done until its time is up, and then it is" {
  (command, _, view, outcome, time) = kinds_of_work[each(0..kinds_of_work.size)]
  is_time_up = each(false, true)
  ready_for_any_work(() => {
    skip_news("ann")
    begin("ann", "{command}")
    wait(if is_time_up { time + 100ms } else { time - 100ms })

    // This holds the journey as it was at that moment.
    scenarios.kill()
    start_server()
    board("cy")
    expect work("cy", view).contains(outcome) == is_time_up
  })
}

test "whatever fails, work that anyone was told of survives a power failure" {
  set_time_limit(120s)
  (command, deed, view, outcome, _) = kinds_of_work[each(0..kinds_of_work.size)]
  ready_for_any_work(() => {
    heard = simulate(() => work("ann", command) + send("bo", ""))
    power_loss()
    start_server()
    board("cy")
    if heard.contains(deed) { expect work("cy", view).contains(outcome) }
  })
}

// ## Jobs that stop short

test "the crew hears what a player had laid before the connection dropped" {
  with_crew(["ann", "bo"], () => {
    _ = work("bo", "stake ss")
    begin("ann", "lay lsssuss")

    // Closing with this news unread resets the connection, so the server finds out at once.
    _ = ask("bo", "say Hello?")
    wait(1400ms)
    close("ann")
    expect send("bo", "")
      == "* ann laid left (off the stakes, which are pulled up), straight.\n* ann steps down.\n"
  })
}

// The news that the player has yet to read, without the speech that `work` ends with.
fn news_of_work(name: Str) -> Text {
  heard = send(name, "")
  heard.lines().filter(line => not line.ends_with(" says: done")).join("\n")
}

test "with nothing staked, lay is refused before the walk to the bow, and unstake after it" {
  with_crew(["ann", "bo"], () => {
    expect work("ann", "lay") == "No: nothing is staked. Give a route, as in `lay ssl`."
    expect ask("ann", "crew") == "ann is on the deck.\nbo is on the deck.\n"
    expect work("ann", "unstake") == "No: nothing is staked."
    expect ask("ann", "crew") == "ann is at the bow.\nbo is on the deck.\n"
    expect news_of_work("bo") == ""
  })
}

test "the crew hears of a survey, and not of a drop or a load that's refused" {
  with_crew(["ann", "bo"], () => {
    expect work("ann", "survey").starts_with("You surveyed the land ahead.\n")
    expect news_of_work("bo") == "* ann surveyed the land ahead."

    // The drop is refused before the walk to the deck, and the load after it.
    expect work("ann", "drop 1") == not_aboard
    expect ask("ann", "crew") == "ann is at the bow.\nbo is on the deck.\n"
    expect work("ann", "load") == "No: there's no outpost here."
    expect ask("ann", "crew") == "ann is on the deck.\nbo is on the deck.\n"
    expect news_of_work("bo") == ""
  })
}
