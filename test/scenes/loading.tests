// Loading and dropping crates, and the numbers that they go by.
import tasks
import server/scenarios { wait }
import ./helpers {
  ask, begin, crash_and_return, drive_to_the_end, finish, freight, hear_until, listed, send,
  with_crew, work,
}
import ./landmarks {
  at_cinder_mill, at_mallow_cross, back_with_timber, first_drop, first_load, load_first_crate,
  no_freight, not_aboard, travel,
}

with scenarios

const none_left: Str = "No: Mallow Cross has no crate left."
const not_standing: Str = "No: the engine has to be standing for that."

// ## Loading

test "a new journey has no renown and no crates" {
  with_crew(["ann"], () => { expect ask("ann", "freight") == no_freight })
}

test "a load needs a standing engine, and then an outpost" {
  with_crew(["ann"], () => {
    expect ask("ann", "load") == "No: there's no outpost here.\n"
    _ = ask("ann", "go slow")
    wait(1s)
    expect work("ann", "load") == not_standing
  })
}

test "of two who load together, one gets the crate" {
  at_mallow_cross(() => {
    heard = simulate(only: [], () => {
      tasks.map(["ann", "bo"], name => hear_until(name, "You say", "load\nsay done\n"))
    })

    (winner, loser, name) = if heard[0].contains("You loaded") {
      (0, 1, "ann")
    } else {
      (1, 0, "bo")
    }

    expect heard[winner].contains("You {first_load}\n")
    expect heard[loser].contains("* {name} {first_load}\n") and heard[loser].contains(none_left)
  })
}

test "nothing is loaded while a party is out, even one that left after the load began" {
  at_mallow_cross(() => {
    refusal = "No: the villagers are out with ann."
    begin("bo", "load")
    wait(1s)
    begin("ann", "forage")
    expect finish("bo") == refusal
    expect ask("bo", "load") == "{refusal}\n"
    expect finish("ann") == back_with_timber
    expect work("bo", "load") == "You {first_load}"

    // An empty outpost is the earlier refusal.
    begin("ann", "forage")
    expect work("bo", "load") == none_left
  })
}

test "the engine doesn't wait for a load, and the crate stays behind" {
  at_mallow_cross(() => {
    _ = work("ann", "lay s")
    begin("bo", "load")
    begin("ann", "go slow")
    expect finish("bo") == not_standing
    wait(10s)
    expect work("bo", "load") == "You {first_load}"
  })
}

test "a load or a drop takes effect 2 s after its player reaches the deck, and no sooner" {
  (is_drop, is_time_up) = (each(false, true), each(false, true))
  at_mallow_cross(() => {
    if is_drop { load_first_crate() }
    _ = work("ann", "survey")
    begin("ann", if is_drop { "drop 1" } else { "load" })
    wait(if is_time_up { 3100ms } else { 2900ms })
    crash_and_return()
    expect freight("ann").contains("Crates: 1 of 1.") == (is_drop != is_time_up)
  })
}

test "a crate survives a crash, and its clock stands still while nobody is aboard" {
  at_mallow_cross(() => {
    load_first_crate()
    wait(10s)
    before = freight("ann")
    crash_and_return()
    expect freight("ann") == before
    expect work("ann", "load") == none_left
  })
}

test "whatever fails during a load, the crate is waiting or aboard, and aboard if anyone was told" {
  set_time_limit(120s)
  at_mallow_cross(() => {
    heard = simulate(() => work("ann", "load") + send("bo", ""))
    crash_and_return()
    is_aboard = freight("ann").contains("Crates: 1 of 1.")
    if heard.contains(first_load) { expect is_aboard }
    expect work("ann", "load") == if is_aboard { none_left } else { "You {first_load}" }
  })
}

// ## Dropping

test "there's nothing to drop at the start" {
  with_crew(["ann"], () => { expect ask("ann", "drop 1") == "{not_aboard}\n" })
}

test "dropping a crate makes room for another, and earns nothing" {
  at_mallow_cross(() => {
    _ = work("ann", "load\nlay rlssssds\ngo")
    wait(1s)
    expect work("ann", "load") == not_standing
    _ = drive_to_the_end("")
    status = ask("bo", "status")
    expect ["Engine at 7 14, standing", "64 coal", "6 villagers"].all(it => status.contains(it))
    expect work("ann", "load") == "No: there's no room for another crate."

    // A party that's out is the earlier refusal.
    begin("bo", "forage")
    expect work("ann", "load") == "No: the villagers are out with bo."
    _ = finish("bo")

    expect work("ann", "drop 1") == "You {first_drop}"
    expect send("bo", "").contains("* ann {first_drop}\n")
    expect work("ann", "load").starts_with("You loaded a crate for ")
    expect work("ann", "load") == "No: Fox Well has no crate left."
    expect freight("ann").starts_with("Renown 0: the village is unknown. Crates: 1 of 1.\n")
  })
}

test "a crate that's dropped is gone for good, even at its own outpost and after a crash" {
  at_mallow_cross(() => {
    expect work("bo", "load\ndrop 1\nload") == "You {first_load}\nYou {first_drop}\n{none_left}"
    crash_and_return()
    expect work("ann", "load") == none_left
    expect freight("ann") == no_freight
    expect not ask("ann", "look 32 8").contains("!")
  })
}

test "of two who drop a crate together from a rolling engine, one is refused" {
  at_mallow_cross(() => {
    _ = work("ann", "lay rlssssds\nload\ngo slow")
    wait(1s)
    replies = simulate(only: [], () => tasks.map(["ann", "bo"], name => work(name, "drop 1")))
    expect replies.sorted() == [not_aboard, "You {first_drop}"]
    expect ask("bo", "status").contains("speed 2")
  })
}

test "whatever fails during a drop, one that anyone was told of stays done" {
  set_time_limit(120s)
  at_mallow_cross(() => {
    load_first_crate()
    heard = simulate(() => work("ann", "drop 1") + send("bo", ""))
    crash_and_return()
    if heard.contains(first_drop) { expect freight("ann") == no_freight }
    expect work("ann", "load") == none_left
  })
}

// ## Numbers

test "no other number drops the one crate aboard" {
  at_mallow_cross(() => {
    load_first_crate()
    for number in [0, 2, -1, 41, Int.min_value(), Int.max_value()] {
      expect work("ann", "drop {number}") == not_aboard
    }
  })
}

// Loads a second crate, and has ann and bo both try to drop the first, though ann is busy.
fn drop_the_first_of_two() {
  _ = work("ann", "load")
  expect listed(freight("bo")) == ["1. For Badger Landing", "2. For Bitter Halt"]
  begin("ann", "forage\ndrop 1")
  wait(500ms)
  expect work("bo", "drop 1") == "You {first_drop}"
  expect finish("ann") == "You led the villagers out, and brought back 4 timber.\n{not_aboard}"
}

test "a drop that waits its turn is refused if its crate has gone, and the other keeps its number" {
  at_cinder_mill(() => {
    drop_the_first_of_two()
    report = freight("bo")
    expect report.contains("Crates: 1 of 2.\n") and listed(report) == ["2. For Bitter Halt"]
    expect listed(work("bo", "survey")) == ["2. For Bitter Halt"]
  })
}

test "no number is given twice, whatever is dropped or delivered, and across crashes" {
  at_cinder_mill(() => {
    drop_the_first_of_two()
    crash_and_return()
    expect listed(freight("ann")) == ["2. For Bitter Halt"]
    travel("ssrssdlrss")
    _ = work("ann", "load")
    expect listed(freight("ann")) == ["2. For Bitter Halt", "3. For Ash Well"]

    travel("lludsussssussdsrlss", forages: 4)
    travel("sssssssssslrsuslrs", forages: 6)
    expect listed(freight("ann")) == ["3. For Ash Well"]
    expect work("ann", "drop 1\ndrop 2\ndrop 3")
      == "{not_aboard}\n{not_aboard}\nYou dropped the crate for Ash Well."

    crash_and_return()
    _ = work("ann", "load")
    expect listed(freight("ann")) is [line] and line.starts_with("4. For ")
  })
}
