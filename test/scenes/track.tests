// Lifting, passing and laying rails, and taking them back.
import tasks
import server/scenarios { power_loss, send_sigterm, wait }
import ./helpers { ask, board, bow, send, start_server, three_names, undo, with_crew, work }

with scenarios

test "a rail goes from the rear, along the deck, to the back of the queue at the bow" {
  with_crew(["ann"], () => {
    expect work("ann", "lift") == "No: that rail is under a wheel."
    expect work("ann", "pass") == "No: there's no rail at the stern."
    expect work("ann", "lay slr")
      .starts_with("You laid straight, left, right.\nRailhead at 8 1, heading east, height 3.")
    _ = ask("ann", "go half")
    wait(40s)
    expect work("ann", "lift 2") == "You lifted 2 rails: = ="
    expect work("ann", "lift") == "You lifted 6 rails: = = = = = ="
    expect work("ann", "pass 9")
      == "You passed 8 rails to the bow: = = = = = = = =\nNo: there's no rail at the stern."
    expect work("ann", "undo").starts_with("No: that rail is under a wheel.")
    expect ask("ann", "status").contains("( = = = = = = = = =\nRailhead")
    expect ask("ann", "crew") == "ann is at the bow.\n"
  })
}

test "when three players lift at once, each rail is lifted once" {
  with_crew(three_names, () => {
    _ = ask("ann", "go half")
    wait(20s)
    replies = simulate(only: [], () => tasks.map(three_names, name => work(name, "lift")))
    expect replies.sum(reply => reply.count("=")) == 5
    expect ask("ann", "status").contains("Stern: = = = = =\n")
  })
}

test "a piece that's placed by hand has to join in position, heading and height" {
  with_crew(["ann"], () => {
    for place in ["7 0 east 3", "6 1 east 3", "6 0 west 3", "6 0 east 4"] {
      expect work("ann", "lay up at {place}")
        .starts_with("No: that piece doesn't join the last one.")
    }

    expect work("ann", "lay up at 6 0 east 3")
      .starts_with("You laid up.\nRailhead at 7 0, heading east, height 4.")
    expect work("ann", "undo")
      .starts_with("You took back the ramp.\nRailhead at 6 0, heading east, height 3.")
  })
}

test "a piece that there's no timber for stays at the bow until the crew has foraged" {
  with_crew(["ann"], () => {
    _ = work("ann", "lay u")

    // The ground is a level below, and taking a piece back doesn't return its timber.
    for _ in 0..20 {
      expect work("ann", "lay s\nundo").starts_with("You laid straight (1 timber).")
    }

    before = ask("ann", "status")
    expect work("ann", "lay s").starts_with("No: that takes 1 timber, and we have 0.")
    expect ask("ann", "status") == before

    expect work("ann", "forage") == "You led the villagers out, and brought back 2 timber."
    expect work("ann", "lay s").starts_with("You laid straight (1 timber).")
    _ = ask("ann", "go slow")
    expect work("ann", "forage") == "No: the engine has to be standing for that."
    expect ask("ann", "village").contains("  Old Moss\n")
  })
}

test "when two players lay at once, their routes aren't mixed" {
  with_crew(["ann", "bo"], () => {
    (left, right) =
      simulate(only: [], () => tasks.all(() => work("ann", "lay ls"), () => work("bo", "lay rs")))
    (winner, loser) = if left.starts_with("You") { (left, right) } else { (right, left) }
    expect winner.starts_with("You laid left, straight.")
      or winner.starts_with("You laid right, straight.")
    expect loser.starts_with("No: that piece doesn't join the last one.")
  })
}

test "whatever fails, a rail is either laid or still at the bow, and a confirmed one stays laid" {
  with_crew(["ann"], () => {
    reply = simulate(() => work("ann", "lay left"))
    board("bo")
    status = ask("bo", "status")
    was_laid = status.contains("6 ahead") and status.contains("[= = / (]")
    was_not = status.contains("5 ahead") and status.contains("[= ( = /]")
    expect was_laid or (was_not and not reply.contains("You laid"))
  })
}

// ## Undo

const opening_bow = "[= ( = /] ( = = / = ( = ( = = / ( = / = ( ( = = / ( = / = ( = ( ="

test "a crew that takes its rails back has the same choices as before" {
  with_crew(["ann"], () => {
    _ = work("ann", "lay ssss")
    undo("ann", 4)
    expect bow("ann") == opening_bow
    expect work("ann", "lay l") == """
      You laid left.
      Railhead at 6 1, heading north, height 3. In reach: straight, straight, ramp, curve.
      """
  })
}

test "laying rails and taking them back doesn't sort the bow" {
  with_crew(["ann"], () => {
    _ = work("ann", "lay lsssss")
    undo("ann", 6)
    expect bow("ann") == opening_bow
    expect work("ann", "lay sssss") == """
      You laid straight, straight, straight, straight.
      No: there's no straight in reach.
      Railhead at 10 0, heading east, height 3. In reach: curve, ramp, curve, ramp.
      """
  })
}

test "taking back part of a route leaves the same reach as laying just the rest" {
  with_crew(["ann"], () => {
    railhead = "Railhead at 8 0, heading east, height 3. In reach: curve, ramp, curve, straight."
    expect work("ann", "lay ss") == "You laid straight, straight.\n{railhead}"
    undo("ann", 2)
    _ = work("ann", "lay ssss")
    undo("ann", 1)
    expect work("ann", "undo") == "You took back the straight.\n{railhead}"
  })
}

test "rails that were passed forward stay behind those that are taken back" {
  with_crew(["ann"], () => {
    _ = ask("ann", "go full")
    wait(30s)
    expect send("ann", "").contains("The engine stands at the end of the track.")
    _ = work("ann", "stop\nlay ssss\nlift\npass")
    undo("ann", 4)
    expect bow("ann") == "{opening_bow} = = = = ="
  })
}

test "a rail of the opening track goes to the front of the bow" {
  with_crew(["ann"], () => {
    expect work("ann", "undo") == """
      You took back the straight.
      Railhead at 5 0, heading east, height 3. In reach: straight, straight, curve, straight.
      """
  })
}

test "rails go back to their places after a restart, whoever laid them" {
  with_crew(["ann"], () => {
    _ = work("ann", "lay ssss")
    if each(true, false) { send_sigterm() } else { power_loss() }
    start_server()
    board("bo")
    undo("bo", 4)
    expect bow("bo") == opening_bow
  })
}

test "when several players take rails back at once, each goes back to its place" {
  with_crew(three_names, () => {
    _ = work("ann", "lay lsssss")
    _ = simulate(only: [], () => tasks.map(three_names, name => undo(name, 2)))
    expect bow("ann") == opening_bow
  })
}

test "a staked route can be laid again after its rails were taken back" {
  with_crew(["ann"], () => {
    _ = work("ann", "lay ssl\nstake ss")
    undo("ann", 3)
    expect bow("ann") == opening_bow
    expect work("ann", "survey").contains("Staked: sslss.")
    expect work("ann", "lay") == """
      You laid straight, straight, left, straight, straight.
      Railhead at 8 3, heading north, height 3. In reach: ramp, curve, ramp, straight.
      """
  })
}
