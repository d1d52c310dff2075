// Setting a halt, and stopping there.
import tasks
import server/scenarios { checkpoint, wait }
import ./helpers {
  ask, begin, crash_and_return, drive_to_the_end, headline, hear_until, send, skip_news, with_crew,
  work,
}
import ./landmarks { first_load, north_line }

with scenarios

// ## Setting and clearing a halt

const at_the_start: Str = "Day 1. Engine at 0 0, standing, throttle stop. Traveled 0 rails."

test "a halt is set from any post, and shown in the status, and the throttle is left alone" {
  with_crew(["ann", "bo"], () => {
    _ = work("ann", "{each("lay", "stake")} {north_line}")
    skip_news("bo")
    expect ask("ann", "stop at 6 7") == "You set a halt at 6 7.\n"
    expect send("bo", "") == "* ann sets a halt at 6 7.\n"
    expect headline("bo") == "{at_the_start} Halt at 6 7."
    expect ask("bo", "crew").starts_with("ann is at the bow.\n")
  })
}

test "a halt that isn't on the route ahead is refused, and the old one stays" {
  with_crew(["ann", "bo"], () => {
    _ = ask("ann", "stop at 3 0")
    for place in ["9 9", "0 0", "-1 0", "6 0", "{Int.min_value()} {Int.max_value()}"] {
      expect ask("ann", "stop at {place}") == "No: {place} isn't on the route ahead.\n"
    }

    for order in ["stop at", "stop at 3", "stop at x y", "stop at 2 0 0"] {
      expect ask("ann", order) == "No: say where, as in stop at 6 7.\n"
    }

    expect send("bo", "") == "* ann sets a halt at 3 0.\n"
    expect headline("bo") == "{at_the_start} Halt at 3 0."
  })
}

test "a square that's too far away to look at is just off the route for a halt" {
  with_crew(["ann", "bo"], () => {
    far = "1000000000000001 0"
    expect ask("ann", "look {far}") == "No: that's too far away.\n"
    expect ask("ann", "stop at {far}") == "No: {far} isn't on the route ahead.\n"
  })
}

test "a halt is refused if its stake is pulled up while the order is being given" {
  with_crew(["ann", "bo"], () => {
    _ = work("ann", "stake s")
    skip_news("bo")
    begin("ann", "unstake")
    expect work("bo", "stop at 6 0") == "No: 6 0 isn't on the route ahead."
    expect headline("bo") == at_the_start
  })
}

test "a halt that the engine is too fast for is refused, and the old one stays" {
  with_crew(["ann", "bo"], () => {
    _ = hear_until("ann", "throttle to full", "lay {north_line}\nstop at 6 7\ngo full\n")
    wait(7s)
    expect work("bo", "stop at 5 0") == "No: the engine is going too fast to stop at 5 0."
    expect headline("bo").ends_with(" Halt at 6 7.")
  })
}

test "plain stop clears a halt" {
  with_crew(["ann", "bo"], () => {
    expect not drive_to_the_end("stop at 3 0\nstop\ngo").contains("halted")
    expect headline("bo") == "Day 1. Engine at 5 0, standing, throttle half. Traveled 5 rails."
  })
}

test "go stop is plain stop, and so clears a halt" {
  with_crew(["ann", "bo"], () => {
    _ = ask("ann", "stop at 3 0")
    expect ask("ann", "go stop") == "You set the throttle to stop.\n"
    expect send("bo", "") == "* ann sets a halt at 3 0.\n* ann sets the throttle to stop.\n"
    expect headline("ann") == at_the_start
  })
}

test "a halt survives a crash" {
  with_crew(["ann", "bo"], () => {
    expect ask("ann", "stop at 3 0") == "You set a halt at 3 0.\n"
    crash_and_return()
    expect headline("ann") == "{at_the_start} Halt at 3 0."
    _ = hear_until("ann", "* The engine has halted at 3 0.\n", "go\n")
  })
}

// ## Reaching it

// Has ann give these orders. She and bo then hear of this halt, and no other news of standing.
fn run_to_halt(place: Str, commands: Str) {
  news = "* The engine has halted at {place}."
  for heard in [hear_until("ann", "{news}\n", "{commands}\n"), hear_until("bo", "{news}\n")] {
    expect heard.lines().filter(line => line.starts_with("* The engine")) == [news]
  }
}

const halted_at_mallow_cross: Str =
  "Day 1. Engine at 6 7, standing, throttle stop. Traveled 13 rails."

test "the engine halts beside an outpost at any speed, and the halt is cleared" {
  (order, seconds, coal) = each(("go", 29, 63), ("go full", 20, 47))
  with_crew(["ann", "bo"], () => {
    _ = hear_until("ann", "You set the throttle", "lay {north_line}\nstop at 6 7\n{order}\n")
    began = checkpoint().at
    run_to_halt("6 7", "")
    expect (checkpoint().at - began) / 1000 == seconds
    expect ask("bo", "status").starts_with("""
      {halted_at_mallow_cross}
      Stores: {coal} coal, 21 timber, 78 food for 5 villagers.
      Track: 13 behind, 3 under the wheels, 8 ahead.
      """)
  })
}

test "after a halt, the crew loads a crate and goes on" {
  with_crew(["ann", "bo"], () => {
    run_to_halt("6 7", "lay {north_line}\nstop at 6 7\ngo")
    expect work("ann", "load") == "You {first_load}"
    _ = drive_to_the_end("go")
    status = ask("bo", "status")
    expect status.contains("Engine at 7 14, standing") and status.contains("64 coal")
  })
}

test "the engine halts at a square that was only staked when the halt was set" {
  with_crew(["ann", "bo"], () => {
    run_to_halt("6 7", "stake {north_line}\nstop at 6 7\nlay\ngo")
    expect ask("bo", "status").starts_with("{halted_at_mallow_cross}\nStores: 63 coal, 21 timber")
  })
}

test "a halt can be set while the engine rolls" {
  with_crew(["ann", "bo"], () => {
    _ = work("ann", "lay {north_line}\ngo")
    wait(5s)
    expect work("bo", "stop at 6 7") == "You set a halt at 6 7."
    run_to_halt("6 7", "")
    expect ask("bo", "status").starts_with("{halted_at_mallow_cross}\nStores: 63 coal, 21 timber")
  })
}

test "a new halt replaces the old" {
  with_crew(["ann", "bo"], () => {
    run_to_halt("3 0", "stop at 2 0\nstop at 3 0\ngo")
    status = ask("bo", "status")
    expect ["Engine at 3 0, standing", "52 coal", " 2 ahead"].all(it => status.contains(it))
  })
}

test "of two halts that are set together, the engine keeps to the one that the status shows" {
  with_crew(["ann", "bo"], () => {
    replies = simulate(only: [], () => {
      tasks.all(() => work("ann", "stop at 2 0"), () => work("bo", "stop at 3 0"))
    })

    expect replies == ("You set a halt at 2 0.", "You set a halt at 3 0.")
    run_to_halt(if headline("bo").ends_with(" Halt at 2 0.") { "2 0" } else { "3 0" }, "go")
  })
}

test "an engine that halts at the end of the track stays there when more is laid" {
  with_crew(["ann", "bo"], () => {
    run_to_halt("5 0", "stop at 5 0\ngo")
    _ = work("ann", "lay s")
    wait(5s)
    expect headline("bo") == "Day 1. Engine at 5 0, standing, throttle stop. Traveled 5 rails."
  })
}

test "whatever fails as the engine reaches a halt, it stands there and stays" {
  set_time_limit(120s)
  with_crew(["ann", "bo"], () => {
    _ = hear_until("ann", "rails ahead!", "stop at 3 0\ngo\n")
    wait(6s)
    expect headline("ann").ends_with(" Halt at 3 0.")
    heard = simulate(() => {
      wait(3s)
      send("ann", "")
    })

    crash_and_return()
    halted = "Engine at 3 0, standing, throttle stop. Traveled 3 rails."
    if heard.contains("has halted") { expect headline("ann").ends_with(halted) }
    wait(20s)
    expect headline("ann").ends_with(halted)
  })
}
