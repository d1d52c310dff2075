// When time passes, and when it stands still for want of players or a working disk.
import server/scenarios { close, set_disk_fault, wait }
import ./helpers { Quarters, ask, begin, board, send, with_crew, work }
import ./landmarks { north_line }

with scenarios

const time_stops: Str = "* Time stands still until the journey can be saved again."
const time_moves_on: Str = "* Time moves on again."

test "time stands still while nobody is aboard, or nobody types" {
  with_crew(["ann"], () => {
    _ = send("ann", "go slow\nquit\n")
    close("ann")
    wait(3m)
    board("ann")
    expect ask("ann", "status").contains("Day 1. Engine at 0 0")

    // Half a day passes, and then five more after the last line.
    wait(30s)
    _ = ask("ann", "crew")
    wait(10m)
    expect ask("ann", "status").contains("Day 6.")
  })
}

// ## On a bad disk

test "a full disk halts the work and the engine, and both go on once there's room" {
  with_crew(["ann"], () => {
    _ = ask("ann", "go slow")
    set_disk_fault(:full)
    expect work("ann", "lay s").starts_with("No: that couldn't be saved")
    wait(30s)
    expect ask("ann", "status").contains("Engine at 0 0")

    set_disk_fault(:ok)
    expect work("ann", "lay s").starts_with("You laid straight.")
    wait(40s)
    expect ask("ann", "status").contains("Engine at 6 0")
  })
}

fn fail_to_save(fault: scenarios.DiskFault, time: Duration) {
  set_disk_fault(fault, optional: true)
  wait(time)
  set_disk_fault(:ok)
}

test "everyone hears once that time stands still, and once that it moves on, in each bad spell" {
  fault = each(scenarios.DiskFault.full, :error)
  with_crew(["ann", "bo"], () => {
    _ = work("ann", "lay {north_line}\ngo slow")
    wait(3s)
    for name in ["ann", "bo"] { expect not send(name, "").contains("Time") }
    for _ in 0..2 {
      fail_to_save(fault, 5s)
      wait(5s)
      for name in ["ann", "bo"] { expect send(name, "") == "{time_stops}\n{time_moves_on}\n" }
    }
  })
}

type Spell { is_disk_full: Bool, length: Quarters, pause: Quarters }
type Spells = List<Spell> where it.size <= 8

test "however the disk fails, nothing happens while the crew believes that time stands still" (
  spells: Spells,
) {
  set_time_limit(120s)
  with_crew(["ann", "bo"], () => {
    // Bo's orders are saved along with the ticks, and so can be first to pass on their news.
    begin("bo", "stop at 1 0\n" + "go slow\n".repeat(60))
    for spell in spells {
      wait(spell.pause * 250ms)
      fail_to_save(if spell.is_disk_full { :full } else { :error }, spell.length * 500ms)
    }

    wait(70s)
    heard = send("ann", "")
    var is_still = false
    for line in heard.lines().filter(line => not line.starts_with("* bo ")) {
      expect is_still == (line == time_moves_on)
      is_still = line == time_stops
    }

    expect not is_still and heard.contains("Day 2 dawns")
    if spells.any(spell => spell.length > 2) { expect heard.contains(time_stops) }
  })
}
