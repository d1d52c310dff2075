// Carrying a crate to its destination, and the renown that it earns.
import server/scenarios { wait }
import ./helpers {
  ask, crash_and_return, drive_to_the_end, freight, hear_until, send, with_crew, work,
}
import ./landmarks { at_mallow_cross, east_line, load_first_crate }

with scenarios

const on_time: Str = "* Badger Landing takes its crate from Mallow Cross, on time: 27 renown.\n* The village is now talked of.\n"
const talked_of: Str = "Renown 27: the village is talked of. Crates: 0 of 1.\n"

const badger_supplies: Str =
  "* Badger Landing hands up 14 coal, 8 timber and 24 food. Greta the potter moves in.\n"

test "the README's first delivery runs as shown, typed without waiting for replies" {
  with_crew(["ann", "bo"], () => {
    to_the_outpost = drive_to_the_end("stake lsssussd\nlay\ngo")
    onward = drive_to_the_end("stop\nlift\npass\nlay rssdslsrsrslsudlrsrlssssssssssus\nload\ngo")
    expect not (to_the_outpost + onward).contains("No: ")
    expect onward.contains(on_time)
  })
}

test "freight and survey show a crate's bearing and its clock" {
  at_mallow_cross(() => {
    load_first_crate()
    wait(10s)
    expect freight("bo") == """
      Renown 0: the village is unknown. Crates: 1 of 1.
      1. For Badger Landing at 32 8, 26 east and 1 north. Worth 27 within 71 s.

      """
    wait(70s)
    expect freight("bo").ends_with(" north. Worth 27 within 1 s.\n")
    wait(1s)
    expect freight("bo").ends_with(" north. Late, worth 13.\n")
    expect work("bo", "survey")
      .ends_with(".\n1. For Badger Landing at 32 8, 26 east and 0 north. Late, worth 13.")
  })
}

test "a crate that's on time earns its worth, and the renown survives a crash" {
  (order, coal) = each(("go", 65), ("go full", 41))
  at_mallow_cross(() => {
    _ = work("ann", "lay {east_line}\nload")
    expect drive_to_the_end(order).contains(badger_supplies + on_time)
    expect send("bo", "").contains(badger_supplies + on_time)
    status = ask("bo", "status")
    expect status.contains("Engine at 31 8, standing") and status.contains("{coal} coal, 27 timber")
    expect freight("bo") == talked_of
    crash_and_return()
    expect freight("ann") == talked_of
  })
}

test "a crate that's late earns half" {
  at_mallow_cross(() => {
    _ = work("ann", "lay {east_line}\nload")
    heard = drive_to_the_end("go slow")
    late = "* Badger Landing takes its crate from Mallow Cross, late: 13 renown.\n"
    expect heard.contains(badger_supplies + late) and not heard.contains("The village is now")
    expect ask("bo", "status").contains("77 coal, 27 timber")
    expect freight("bo") == "Renown 13: the village is unknown. Crates: 0 of 1.\n"
  })
}

test "whatever fails as a crate arrives, it's paid for once" {
  set_time_limit(120s)
  at_mallow_cross(() => {
    _ = work("ann", "lay {east_line}\nload\ngo full")
    _ = hear_until("ann", "rails ahead!")
    wait(6s)
    expect freight("ann").contains("Crates: 1 of 1.")
    heard = simulate(() => {
      wait(3s)
      send("ann", "")
    })

    crash_and_return()
    if heard.contains("takes its crate") { expect freight("ann") == talked_of }
    wait(20s)
    expect freight("ann") == talked_of
  })
}
