// What `look`, `map` and `survey` show.
import server/scenarios { wait }
import ./helpers { ask, with_crew, work }
import ./landmarks { at_mallow_cross, load_first_crate }

with scenarios

test "the map follows the engine, and land that nobody has seen is blank" {
  with_crew(["ann"], () => {
    expect ask("ann", "look").contains("[#][#][>]===============(>)")
    _ = work("ann", "lay sl\ngo half")
    wait(30s)
    _ = work("ann", "lift 4")
    expect ask("ann", "look").contains(" :  : =========[#][#][^]")
    expect ask("ann", "look 0 0").contains(" :  : =========[#][#][^]")
    expect ask("ann", "map").contains("SS############@@")

    far = ask("ann", "look 1000000000000000 -1000000000000000")
    expect far.lines().size == 16
    expect far.lines()[1..].all(line => line.trim().to_int() is not none)
  })
}

test "a close view marks where a crate aboard is bound, even on land that hasn't been seen" {
  at_mallow_cross(() => {
    expect ask("bo", "look 32 8").contains("\n 8\n")
    load_first_crate()
    view = ask("bo", "look 32 8")
    expect view.contains("\n 8 {"   ".repeat(11)}\{!}\n") and view.count("!") == 1
    expect ask("bo", "look")
      .contains("\n\{!} where a crate aboard is bound. Take it there to win renown\n")
  })
}

// ## Surveys

// The line of a survey that has these words.
fn sighting(words: Str) -> Text {
  report = work("ann", "survey")
  report.lines().filter(line => line.contains(words)).join("\n")
}

test "a survey says which way each outpost's crate goes" {
  with_crew(["ann"], () => {
    expect sighting("Mallow Cross")
      == "Smoke at 6 7, 0 east and 7 north: Mallow Cross, with 11 coal, 10 timber and 18 food. Its crate goes east."
    expect sighting("Smoke at 6 -10, 0 east and 10 south: Bitter Landing")
      .ends_with(" food. Its crate goes north.")
  })
}

test "a survey from an outpost shows the crates of those that haven't been called at" {
  at_mallow_cross(() => {
    expect sighting("Fox Well").ends_with(" food. Its crate goes west.")
    expect sighting("Copper Fold").ends_with(" food. Its crate goes south.")
    expect sighting("Mallow Cross") == ""
  })
}
