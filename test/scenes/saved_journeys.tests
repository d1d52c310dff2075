// Opening a journey again, whether this release saved it or an older one did.
import server/scenarios { power_loss, wait }
import ./helpers {
  ask, board, bow, crash_and_return, freight, headline, hear_until, listed, start_server, undo,
  with_crew, with_on_disk, work,
}
import ./landmarks { first_load, no_freight, travel }

with scenarios

test "the journey survives a power failure, and keeps its seed" {
  with_crew(["ann"], () => {
    _ = ask("ann", "go")
    wait(30s)
    before = ask("ann", "status")

    power_loss()
    start_server()
    board("bo")
    expect ask("bo", "status") == before
  })
}

// ## Older releases

// Opens a journey that an older release saved, with ann aboard.
fn with_older_journey(journey: [(Str, [u8])], scenario: fn()) {
  with_on_disk(journey, () => {
    start_server()
    board("ann")
    scenario()
  })
}

// A release whose rails didn't record their places saved this, after `lay ss` and `stake sl`.
const journey_before_bow_places = embed "../journeys/before_bow_places/"

test "an older journey opens, and the rails that it had laid go to the front of the bow" {
  with_older_journey(journey_before_bow_places, () => {
    rest = "= / = ( = ( = = / ( = / = ( ( = = / ( = / = ( = ( ="
    expect bow("ann") == "[( / ( =] {rest}"

    expect work("ann", "lay s").starts_with("You laid straight.")
    undo("ann", 1)
    expect bow("ann") == "[( / ( =] {rest}"

    undo("ann", 2)
    expect bow("ann") == "[= = ( /] ( = {rest}"
    expect work("ann", "lay").starts_with("You laid straight, straight, straight, left.\n")
  })
}

// The last release without freight saved this, with the engine standing at Mallow Cross.
const journey_before_freight = embed "../journeys/before_freight/"

test "in an older journey, a crate waits even at an outpost that has been called at" {
  with_older_journey(journey_before_freight, () => {
    expect ask("ann", "village").contains("called at 1 outpost.")
    expect ask("ann", "freight") == no_freight
    expect work("ann", "load") == "You {first_load}"
  })
}

// The last release without halts saved this, after delivering one crate and loading another.
const journey_before_halts = embed "../journeys/before_halts/"

test "an older journey opens with no halt, and with its crates and renown" {
  with_older_journey(journey_before_halts, () => {
    expect freight("ann") == """
      Renown 27: the village is talked of. Crates: 1 of 1.
      1. For Ash Well at 26 28, 5 west and 20 north. Worth 26 within 78 s.

      """
    expect headline("ann") == "Day 2. Engine at 31 8, standing, throttle stop. Traveled 45 rails."
    _ = hear_until("ann", "* The engine has halted at 32 8.\n", "lay ss\nstop at 32 8\ngo\n")
  })
}

// The last release without lasting numbers saved this, after loading five crates.
const journey_before_crate_numbers = embed "../journeys/before_crate_numbers/"

test "in an older journey, the crates aboard keep the numbers that they showed" {
  with_older_journey(journey_before_crate_numbers, () => {
    expect freight("ann") == """
      Renown 13: the village is unknown. Crates: 2 of 2.
      1. For Fox Fold at 18 3, 24 west and 17 south. Worth 30 within 28 s.
      2. For Tin Fold at 41 -6, 1 west and 26 south. Worth 27 within 80 s.

      """
    expect work("ann", "drop 1") == "You dropped the crate for Fox Fold."
    crash_and_return()
    expect listed(freight("ann")) == ["2. For Tin Fold"]
    travel("srssssdslrssu", forages: 4)
    _ = work("ann", "load")
    expect listed(freight("ann")) == ["2. For Tin Fold", "3. For Widow Gap"]
  })
}

test "whatever fails as an older journey is first opened, its crates are numbered once" {
  with_on_disk(journey_before_crate_numbers, () => {
    simulate(() => start_server())
    power_loss()
    start_server()
    board("ann")
    expect listed(freight("ann")) == ["1. For Fox Fold", "2. For Tin Fold"]
  })
}
