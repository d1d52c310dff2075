// The routes, places and replies of seed 1 that scenes on several subjects need.
import server/scenarios { checkpoint, wait }
import ./helpers { ask, drive_to_the_end, hear_until, with_crew, work }

// From the opening track, through Mallow Cross at 6 7, to Fox Well.
pub const north_line: Str = "lsssussdrlssssds"

// From Mallow Cross to Badger Landing, where the first crate is bound.
pub const east_line: Str = "rssdslsrsrslsudlrsrlssssssssssus"

pub const first_load: Str = "loaded a crate for Badger Landing at 32 8, worth 27 within 81 s."
pub const first_drop: Str = "dropped the crate for Badger Landing."
pub const no_freight: Str = "Renown 0: the village is unknown. Crates: 0 of 1.\n"
pub const not_aboard: Str = "No: that crate isn't aboard."
pub const back_with_timber: Str = "You led the villagers out, and brought back 2 timber."

// Begins a new journey, and stands the engine at the first outpost with ann and bo on the deck. A
// tick has just gone by, so the next few questions are answered before another does.
pub fn at_mallow_cross(scenario: fn()) {
  with_crew(["ann", "bo"], () => {
    _ = work("ann", "lay lsssussd")
    _ = drive_to_the_end("go")
    last_tick = checkpoint().at
    _ = work("ann", "stop\nlift\npass")
    expect ask("bo", "status").contains("63 coal, 27 timber, 78 food for 5 villagers")
    wait(Duration.from_ms((last_tick - checkpoint().at).floor_mod(1000)))
    scenario()
  })
}

// Returns as soon as the crate is aboard.
pub fn load_first_crate() { _ = hear_until("ann", first_load, "load\n") }

// Has ann bring the rails forward, forage this many times, lay a route and drive to its end.
pub fn travel(route: Str, forages: Int = 0) {
  _ = work("ann", "stop\nlift\npass")
  for _ in 0..forages { _ = work("ann", "forage") }
  expect not work("ann", "lay {route}").contains("No: ")
  _ = drive_to_the_end("go full")
}

// Begins a new journey, and stands the engine by Cinder Mill, whose crate is waiting. There are
// eight villagers and 4 coal, and just the first crate is aboard. Ann and bo are on the deck.
pub fn at_cinder_mill(scenario: fn()) {
  with_crew(["ann", "bo"], () => {
    travel("lsssussd")
    load_first_crate()
    travel("rlssssds")
    travel("russdlrssus")
    travel("rlsssssss", forages: 2)
    travel("sss")
    _ = work("ann", "stop\nlift\npass")
    expect ask("bo", "village").lines().last() is some(stores)
      and stores.starts_with("Stores: 4 coal")
      and stores.ends_with(" for 8 villagers.")
    scenario()
  })
}
