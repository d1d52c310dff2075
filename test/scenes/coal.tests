// What crates cost in coal, and the news when a load leaves too little.
import tasks
import server/scenarios { set_disk_fault, wait }
import ./helpers {
  Quarters, ask, begin, board, hear_until, send, skip_news, three_names, with_crew, work,
}
import ./landmarks { at_cinder_mill, at_mallow_cross, east_line, first_drop }

with scenarios

const no_coal: Str = "* The coal has run out. The villagers can only crank the engine up to slow.\n"

test "with a crate aboard, each pace above slow burns 6 coal" {
  at_mallow_cross(() => {
    _ = work("ann", "lay {east_line}\nload\ngo")
    wait(5s)
    status = ask("bo", "status")
    expect status.contains("speed 4") and status.contains(" 51 coal")
  })
}

// Gains one pace above slow and gives it up again, until the status shows all of these.
fn waste_coal_until(signs: [Str]) {
  for _ in 0..100 {
    status = ask("ann", "status")
    if signs.all(sign => status.contains(sign)) { return }
    _ = work("ann", "go full\ngo full\ngo slow")
  }

  panic("the engine never got there")
}

test "everyone is told when a load leaves too little coal to gain speed" {
  with_crew(["ann", "bo"], () => {
    _ = work("ann", "lay lsssussdrlssssdsrl")
    waste_coal_until(["Stores: 4 coal", "6 villagers"])
    _ = hear_until("bo", "stands at the end of the track")

    out_of_coal = " s.\n{no_coal}"
    _ = hear_until("ann", out_of_coal, "load\n")
    expect send("bo", "").ends_with(out_of_coal)
  })
}

// ## Loads that overlap drops

// Has ann load the second crate this long after bo drops the first. Each of them then hears that
// the coal has run out, once and after the load, or else not at all.
fn swap_crates(delay: Duration, is_announced: Bool) {
  for name in ["ann", "bo"] { skip_news(name) }
  accounts = tasks.map(["ann", "bo"], name => {
    wait(max(if name == "ann" { delay } else { -delay }, 0s))
    heard = begin(name, if name == "ann" { "load" } else { "drop 1" })
    wait(20s)
    heard + send(name, "")
  })

  for heard in accounts {
    (before, after) = heard.cut_text("loaded a crate for Bitter Halt")
    expect heard.contains(first_drop) and not before.contains(no_coal)
    expect after?.count(no_coal) == if is_announced { 1 } else { 0 }
  }
}

test "everyone is told when a load uses up the coal that a drop had just freed" {
  delay = each(300ms, 1s, 1800ms, 2500ms)
  at_cinder_mill(() => swap_crates(delay, is_announced: true))
}

test "a load isn't announced if the village was out of coal before it" {
  at_cinder_mill(() => swap_crates(-1s, is_announced: false))
}

type Chore { is_load: Bool, pause: Int where 0 <= it <= 16 }  // The pause is in quarter seconds.

test "however loads and drops overlap, a load is announced just if it's what left no coal" (
  chores: [Chore; 3],
  save_time: Quarters,
) {
  set_time_limit(120s)
  at_cinder_mill(() => {
    board("cy")
    if save_time > 0 { set_disk_fault(:slow(save_time * 250ms)) }

    // No two begin together, so they take effect in the order that they begin.
    starts = List.filled_by(3, i => chores[i].pause * 250ms + i * 50ms)
    accounts = tasks.map_index(3, i => {
      wait(starts[i])
      heard = begin(three_names[i], if chores[i].is_load { "load" } else { "drop 1" })
      wait(20s)
      heard + send(three_names[i], "")
    })

    // The 4 coal buys a pace only with no crate aboard, and there's one crate to load.
    in_order = [0, 1, 2].sorted_by(i => starts[i]).map(i => chores[i].is_load)
    is_announced = not in_order[0] and in_order.has(true)
    for heard in accounts {
      expect heard.count(no_coal) == if is_announced { 1 } else { 0 }
      expect not heard.cut_text("a crate for Bitter Halt").0.contains(no_coal)
    }
  })
}
