// Foraging parties.
import tasks
import server/scenarios { checkpoint, close, send_sigterm, set_disk_fault, wait, write_bytes_until }
import /src/protocol
import ./helpers {
  ask, begin, board, finish, send, start_server, three_names, with_crew, with_server, work,
}
import ./landmarks { back_with_timber }

with scenarios

// ## Going out

test "of three who forage together, one leads, and the others are refused at once" {
  with_crew(three_names, () => {
    replies = simulate(only: [], () => tasks.map(three_names, name => send(name, "forage\n")))
    at = replies.find("") else panic("nobody is out")
    leader = three_names[at]
    refusal = "No: the villagers are already out with {leader}.\n"
    expect replies.count(reply => reply.contains(refusal)) == 2
    expect finish(leader) == back_with_timber
    expect ask(leader, "status").contains("22 timber")

    expect work(three_names[(at + 1) % 3], "forage") == back_with_timber
    expect ask(leader, "status").contains("24 timber")
  })
}

test "a forage is judged when its player reaches the deck" {
  with_crew(three_names, () => {
    // Bo asks first, but has further to walk.
    _ = work("bo", "survey")
    begin("bo", "forage")
    begin("ann", "forage")
    expect finish("bo") == "No: the villagers are already out with ann."
    expect finish("ann") == back_with_timber

    // Now he asks while she's out, and she's back before he arrives.
    _ = work("bo", "survey")
    begin("ann", "forage")
    wait(4500ms)
    expect work("bo", "forage") == back_with_timber
    expect ask("bo", "status").contains("26 timber")
  })
}

test "foraging is refused at once on a rolling engine, and holds nothing up" {
  with_crew(three_names, () => {
    _ = ask("bo", "go slow")
    wait(1s)
    expect ask("ann", "forage") == "No: the engine has to be standing for that.\n"
    expect scenarios.consistently(10s, () => not ask("bo", "status").contains("standing"))
    wait(20s)
    expect not send("cy", "").contains("villagers")
    status = ask("bo", "status")
    expect status.contains("Engine at 5 0, standing") and status.contains("60 coal, 20 timber")
  })
}

test "a party doesn't go out while the tick that moves the engine is still being saved" {
  with_crew(three_names, () => {
    _ = ask("bo", "go slow")
    set_disk_fault(:slow(2s))
    wait(1s)
    expect ask("bo", "status").contains("Engine at 0 0, standing")
    expect work("ann", "forage") == "No: the engine has to be standing for that."
    expect not send("cy", "").contains("villagers")
  })
}

test "a slow disk doesn't delay the refusal of a second party" {
  with_crew(three_names, () => {
    begin("ann", "forage")
    set_disk_fault(:slow(3s))
    wait(1s)
    expect ask("bo", "forage") == "No: the villagers are already out with ann.\n"
    expect finish("ann") == back_with_timber
  })
}

// ## While a party is out

test "the engine waits for a party, and then obeys an order that was given meanwhile" {
  with_crew(three_names, () => {
    begin("ann", "forage")
    expect send("bo", "") == "* ann leads the villagers out. The engine will wait for them.\n"
    wait(1s)
    expect ask("bo", "go") == "You set the throttle to half.\n"
    wait(2300ms)
    during = ask("bo", "status")
    expect during.contains("Engine at 0 0, standing, throttle half.")
      and during.contains("20 timber")
    expect during.lines()[6..] == ["The villagers are out foraging with ann."]
    expect ask("bo", "crew") == "ann is out foraging.\nbo is on the deck.\ncy is on the deck.\n"

    expect finish("ann") == back_with_timber
    expect send("bo", "").starts_with("* ann led the villagers out, and brought back 2 timber.\n")
    wait(20s)
    after = ask("bo", "status")
    expect after.contains("Engine at 5 0, standing") and after.contains("52 coal, 22 timber")
    expect after.lines().size == 6
    expect ask("bo", "crew").starts_with("ann is on the deck.\n")
  })
}

test "a rail that's laid while a party is out doesn't move the engine until it's back" {
  with_crew(three_names, () => {
    _ = ask("bo", "go")
    wait(20s)
    begin("ann", "forage")
    wait(1s)
    expect work("bo", "lay s").starts_with("You laid straight.")
    wait(1700ms)
    expect ask("bo", "status").contains("Engine at 5 0, standing")
    expect finish("ann") == back_with_timber
    wait(10s)
    status = ask("bo", "status")
    expect status.contains("Engine at 6 0, standing") and status.contains("22 timber")
  })
}

test "a tick that failed to be saved doesn't move the engine after a party has gone out" {
  with_crew(three_names, () => {
    _ = ask("bo", "go slow")
    set_disk_fault(:error)
    wait(1s)
    begin("ann", "forage")
    set_disk_fault(:ok)
    wait(4s)
    expect ask("bo", "status").contains("Engine at 0 0, standing")
    expect finish("ann") == back_with_timber
  })
}

test "the day dawns on time while a party is out" {
  with_crew(three_names, () => {
    wait(57500ms)
    begin("ann", "forage")
    wait(1500ms)
    expect send("ann", "") == "* Day 2 dawns. The village eats, and has 56 food left.\n"
    expect finish("ann") == back_with_timber
  })
}

test "a newcomer is told of a party that's out" {
  with_crew(three_names, () => {
    begin("ann", "forage")
    expect send("di", "di\n").ends_with("\nThe villagers are out foraging with ann.\n")
  })
}

test "a party stays out when someone else is refused, or leaves" {
  with_crew(three_names, () => {
    begin("ann", "forage")
    _ = ask("cy", "forage\nquit")
    expect ask("bo", "forage") == "No: the villagers are already out with ann.\n"
    expect finish("ann") == back_with_timber
  })
}

// ## Coming back

// Closing with news unread resets the connection, so the server finds out at once.
fn cut_off(name: Str, speaker: Str) {
  _ = ask(speaker, "say Hello?")
  close(name)
}

test "a party comes back empty-handed when its leader has gone, and another may go" {
  with_crew(three_names, () => {
    begin("ann", "forage")
    _ = ask("bo", "go")
    cut_off("ann", speaker: "bo")
    expect send("bo", "").contains("* The villagers come back empty-handed.\n* ann steps down.\n")
    wait(20s)
    status = ask("bo", "status")
    expect status.contains("Engine at 5 0, standing") and status.contains("20 timber")
    expect work("bo", "forage") == back_with_timber
    expect ask("bo", "status").contains("22 timber")
  })
}

test "a player who keeps hanging up and coming back forages no faster" {
  with_server(() => {
    for i in 0..10 {
      begin("hand{i}", "hand{i}\nforage")
      close("hand{i}")
    }

    board("ann")
    expect ask("ann", "village").contains("60 coal, 20 timber")
  })
}

test "a party is back on time even if its leader has stopped reading" {
  with_crew(three_names, () => {
    // These replies nearly fill her connection, and Bo's speeches do the rest once she's out.
    helps = "help\n".repeat((64 << 10) / (protocol.help.size + 1))
    begin("ann", "say Back soon.\n{helps}forage")
    wait(1s)
    begin("bo", "say {"x".repeat(390)}\n".repeat(6) + "go")
    wait(4500ms)
    expect send("cy", "").contains("* ann led the villagers out, and brought back 2 timber.\n")
    wait(20s)
    expect ask("cy", "status").contains("Engine at 5 0, standing")

    // Whether she then reads on or hangs up, the next party is left alone.
    begin("cy", "forage")
    if each(true, false) {
      expect write_bytes_until("ann", "", 1s, reply => reply.contains(back_with_timber))
        .contains(back_with_timber)
    } else {
      close("ann")
    }

    expect ask("bo", "crew").contains("cy is out foraging.")
    expect finish("cy") == back_with_timber
    expect ask("cy", "status").contains("24 timber")
  })
}

test "a party whose timber can't be saved comes back empty-handed, and holds nothing up" {
  with_crew(three_names, () => {
    begin("ann", "forage")
    _ = ask("cy", "go")
    set_disk_fault(:full)
    expect finish("ann") == "No: that couldn't be saved, so it wasn't done."
    expect send("bo", "").contains("* The villagers come back empty-handed.\n")
    set_disk_fault(:ok)
    wait(20s)
    expect ask("bo", "status").contains("Engine at 5 0, standing")
    expect work("bo", "forage") == back_with_timber
    expect ask("bo", "status").contains("22 timber")
  })
}

test "after a restart no party is out, and an unfinished forage has brought nothing" {
  with_crew(three_names, () => {
    begin("ann", "forage")
    _ = ask("bo", "go")
    wait(1400ms)
    if each(true, false) {
      scenarios.kill()
    } else {
      send_sigterm()
      expect send("ann", "").ends_with("The server is stopping.\n")
    }

    start_server()
    close("bo")
    board("bo")
    status = ask("bo", "status")
    expect status.contains("20 timber") and not status.contains("foraging")
    wait(20s)
    later = ask("bo", "status")
    expect later.contains("Engine at 5 0, standing") and later.contains("20 timber")
  })
}

test "whatever fails during a forage, the engine is free again and another party may go" {
  set_time_limit(120s)
  with_crew(three_names, () => {
    begin("ann", "forage")
    _ = ask("bo", "go")
    wait(3500ms)
    _ = simulate(() => finish("ann"))

    board("di")
    wait(30s)
    status = ask("di", "status")
    expect status.contains("Engine at 5 0, standing") and not status.contains("foraging")
    expect work("di", "forage") == back_with_timber
  })
}

// ## Any play

type Action = forage | go | stop | lay | hang_up | pause
type Turn { player: Int where 0 <= it < 3, action: Action, delay_ms: u8 }
type Turns = List<Turn> where it.size <= 25

fn take_turn(turn: Turn) {
  name = three_names[turn.player]
  match turn.action {
    :forage | :go | :stop => begin(name, turn.action.name)
    :lay => begin(name, "lay s")
    :hang_up => {
      close(name)
      wait(10ms)
      begin(name, "{name}{checkpoint().at % 1_000_000}")  // The old name may still be held.
    }
    :pause => wait(2s)
  }

  wait(Duration.from_ms(turn.delay_ms))
}

test "however players come and go, parties take turns and the engine stands for each" (
  turns: Turns,
) {
  set_time_limit(120s)
  with_crew(three_names, () => {
    board("di")
    began = checkpoint().at
    var heard = ""
    for turn in turns {
      take_turn(turn)
      heard.add(send("di", "status\n"))
      expect heard.count("brought back") * 5000 <= checkpoint().at - began
    }

    wait(6s * (turns.size + 1))
    heard.add(send("di", "") + send("di", "status\n"))

    var is_out = false, loads = 0
    for line in heard.lines() {
      if line.contains("leads the villagers out") {
        expect not is_out
        is_out = true
      } else if line.contains("brought back") or line.contains("empty-handed") {
        expect is_out
        is_out = false
        if line.contains("brought back") { loads += 1 }
      } else if is_out and line.contains("Engine at") {
        expect line.contains("standing")
      }
    }

    expect not is_out
    expect ask("di", "status").contains(" {20 + 2 * loads - heard.count("(1 timber)")} timber")
  })
}
