// Running the engine to the end of the track, and to an outpost.
import server/scenarios { wait }
import ./helpers { ask, begin, board, send, with_crew, work }

with scenarios

test "the engine runs to the end of the track, and stops there by itself" {
  with_crew(["ann"], () => {
    expect ask("ann", "go full") == "You set the throttle to full.\n"
    wait(30s)
    expect send("ann", "")
      == "* Only 4 rails ahead!\n* The engine stands at the end of the track.\n"
    expect ask("ann", "status").contains("Engine at 5 0, standing, throttle full.")
  })
}

test "the crew is warned of short track while the engine is still gaining speed" {
  with_crew(["ann"], () => {
    _ = work("ann", "lay ss")
    _ = ask("ann", "go full")
    wait(30s)
    expect send("ann", "")
      == "* Only 5 rails ahead!\n* The engine stands at the end of the track.\n"
  })
}

test "there's no warning of track that was already short when the engine started" {
  with_crew(["ann", "bo"], () => {
    begin("ann", "undo\ngo")
    wait(30s)
    expect send("bo", "") == """
      * ann took back the straight.
      * ann sets the throttle to half.
      * The engine stands at the end of the track.

      """
    status = ask("bo", "status")
    expect status.contains("Engine at 4 0, standing") and status.contains(" 52 coal")
  })
}

test "whatever fails as the engine reaches an outpost, its supplies come aboard once" {
  with_crew(["ann"], () => {
    _ = work("ann", "lay lsssussd\ngo slow")
    wait(40s)
    before = ask("ann", "village")
    expect before.contains("called at 0 outposts") and before.contains("60 coal, 17 timber")

    heard = simulate(() => {
      wait(8s)
      send("ann", "")
    })

    board("bo")
    if heard.contains("hands up") { expect ask("bo", "village").contains("called at 1 outpost.") }
    wait(30s)
    report = ask("bo", "village")

    // Mallow Cross has 11 coal and 10 timber.
    expect report.contains("called at 1 outpost.") and report.contains("71 coal, 27 timber")
  })
}
