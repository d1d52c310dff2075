// Staking a route, laying along it and pulling it up.
import tasks
import server/scenarios { wait }
import ./helpers { ask, begin, finish, with_crew, work }

with scenarios

test "one player stakes a route, and another lays it" {
  with_crew(["ann", "bo"], () => {
    expect work("bo", "lay") == "No: nothing is staked. Give a route, as in `lay ssl`."
    expect work("ann", "stake ud")
      == "No: piece 2 needs a ramp, but in reach then will be straight, curve, straight, curve."
    expect work("ann", "survey").contains("Smoke at 6 7, 0 east and 7 north: Mallow Cross, with ")

    report = work("ann", "stake sslr")
    expect report.contains("=============== *  *  * ")
    expect report.contains("Staked: sslr.")
    expect report.contains(
      "Next piece at 9 1, heading east, height 3. The ground is meadow at height 2."
    )
    expect report.contains("It can be: straight (1 timber), up (1 timber), down.")
    expect work("ann", "unstake 1").contains("Staked: ssl.")
    expect work("bo", "lay").starts_with("You laid straight, straight, left.\nRailhead at 8 1")
    expect work("ann", "unstake") == "No: nothing is staked."
  })
}

test "the stakes stay joined to the track, or else are pulled up" {
  with_crew(["ann"], () => {
    _ = work("ann", "lay s\nstake sl\nundo")
    expect work("ann", "survey").contains("Staked: ssl.")
    expect work("ann", "lay r").starts_with("You laid right (off the stakes, which are pulled up).")
    expect work("ann", "survey").contains("Nothing is staked.")
  })
}

// ## While others work

test "when two players stake at once, one's route is refused and the other's can be laid" {
  with_crew(["ann", "bo"], () => {
    replies = simulate(only: [], () => tasks.map(["ann", "bo"], name => work(name, "stake ls")))
    expect replies.count(reply => reply.contains("Staked: ls.")) == 1
    expect replies.has("No: that piece doesn't join the last one.")
    expect work("ann", "lay").starts_with("You laid left, straight.\n")
  })
}

test "a route that's pulled up isn't laid, and the one that replaces it stays staked" {
  with_crew(["ann", "bo"], () => {
    _ = work("ann", "stake ssusssdsl")

    // Ann changes her mind while Bo is on his way to the bow.
    _ = ask("bo", "crew")
    begin("bo", "lay")
    _ = work("ann", "unstake\nstake l")
    expect finish("bo").starts_with("No: the stakes have changed since you began.\n")
    expect work("ann", "survey").contains("Staked: l. That takes 0 timber, and we have 20.")
  })
}

test "plain unstake also pulls up what was staked on the way to the bow" {
  with_crew(["ann", "bo"], () => {
    _ = work("ann", "stake ss")

    _ = ask("bo", "crew")
    begin("bo", "unstake")
    _ = work("ann", "stake lsr")
    expect finish("bo").starts_with("You pulled up 5 stakes.\n")
    expect work("ann", "survey").contains("Nothing is staked.")
  })
}

test "pulling up the far stakes stops a player who is already laying them at the last that stands" {
  with_crew(["ann", "bo"], () => {
    _ = work("ann", "stake ssusssdsl")
    _ = ask("bo", "crew")
    begin("bo", "lay")
    wait(1500ms)
    _ = work("ann", "unstake 4")
    expect finish("bo").starts_with("""
      You laid straight, straight, up, straight (1 timber), straight (2 timber).
      No: the stakes have changed since you began.
      """)
  })
}
