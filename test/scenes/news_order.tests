// Everyone hears of throttle orders and halts in the order that they took effect.
import tasks
import server/scenarios { set_disk_fault, wait }
import ./helpers {
  Quarters, begin, headline, hear_until, send, skip_news, three_names, with_crew, work,
}
import ./landmarks { north_line }

with scenarios

// The throttle orders and halts that this player has heard of, as any other player would hear them.
fn driving_news(name: Str, heard: Str) -> List<Text> {
  heard.replace("You set ", "* {name} sets ").lines().filter_map(line => {
    if line.contains(" sets ") or line.contains(" has halted ") { "{line[2..]}" } else { none }
  })
}

// Has ann, bo and cy each play their part at once, and returns the driving news that each heard.
fn drive_together(part: concurrent fn(Str) -> Text) -> List<List<Text>> {
  tasks.map(three_names, name => {
    heard = part(name)
    wait(1m)
    driving_news(name, heard + send(name, ""))
  })
}

test "an order to go moves the engine on from a halt only if the crew hears of it after the halt" {
  (delay, is_disk_slow) = (each(0..8) * 300ms, each(false, true))
  with_crew(three_names, () => {
    _ = hear_until("ann", "rails ahead!", "stop at 3 0\ngo\n")
    wait(7s + delay)
    if is_disk_slow { set_disk_fault(:slow(700ms)) }
    begin("bo", "go slow")
    wait(40s)
    heard = send("cy", "")
    (_, since_halt) = heard.cut_text("* The engine has halted at 3 0.\n")
    is_sent_on = (since_halt else panic("it never halted")).contains("bo sets the throttle")
    expect headline("cy").contains(if is_sent_on { "at 5 0, standing" } else { "at 3 0, standing" })
  })
}

test "everyone hears of a halt and a go at about that moment in the order that they took effect" {
  (delay, save_time) = (each(0..20) * 125ms, each(0ms, 700ms))
  with_crew(three_names, () => {
    _ = work("ann", "stop at 1 0\ngo slow")
    for name in ["bo", "cy"] { skip_news(name) }
    wait(3s + delay)
    if save_time > 0s { set_disk_fault(:slow(save_time)) }
    accounts = drive_together(name => begin(name, if name == "bo" { "go slow" } else { "" }))

    (halt, order) = ("The engine has halted at 1 0.", "bo sets the throttle to slow.")
    has_stayed = headline("cy").contains("Engine at 1 0, standing")
    for account in accounts {
      expect account == if has_stayed { [order, halt] } else { [halt, order] }
    }
  })
}

test "a go that was typed long before a halt starts the engine again, and is heard of after it" {
  with_crew(three_names, () => {
    _ = work("bo", "stop at 1 0\ngo slow")
    accounts =
      drive_together(name => begin(name, if name == "ann" { "lay {north_line}\ngo" } else { "" }))
    for account in accounts {
      expect account.last_items(2)
        == ["The engine has halted at 1 0.", "ann sets the throttle to half."]
    }

    expect headline("cy").contains("Engine at 7 14, standing, throttle half.")
  })
}

test "of two orders that are given together, everyone hears last of the one that stands" {
  (first, second) = each(("stop at 2 0", "stop at 3 0"), ("stop", "go full"))
  is_disk_slow = each(false, true)
  with_crew(three_names, () => {
    if is_disk_slow { set_disk_fault(:slow(700ms)) }
    accounts = simulate(only: [], () => {
      drive_together(name => begin(name, match name {
        "ann" => first
        "bo" => second
        else => ""
      }))
    })

    status = headline("cy")
    standing = if status.contains("Halt at 2 0") {
      "ann sets a halt at 2 0."
    } else if status.contains("Halt at 3 0") {
      "bo sets a halt at 3 0."
    } else if status.contains("throttle full") {
      "bo sets the throttle to full."
    } else {
      "ann sets the throttle to stop."
    }

    for account in accounts { expect account.size == 2 and account[1] == standing }
  })
}

// ## Any orders

type OpeningSquare = Int where 1 <= it <= 5
type Order = stop | go_slow | go_full | stop_at(OpeningSquare)
type Part = List<(Order, Quarters)> where it.size <= 6

fn play(name: Str, part: Part) -> Text {
  var heard = ""
  for (order, pause) in part {
    wait(pause * 250ms)
    heard.add(begin(name, match order {
      :stop => "stop"
      :go_slow => "go slow"
      :go_full => "go full"
      :stop_at(x) => "stop at {x} 0"
    }))
  }

  heard
}

test "whatever is ordered, all hear the same account of it, which ends as the status does" (
  parts: [Part; 3],
  save_time: Quarters,
) {
  set_time_limit(120s)
  with_crew(three_names, () => {
    if save_time > 0 { set_disk_fault(:slow(save_time * 250ms)) }
    accounts = drive_together(name => play(name, parts[three_names.find(name) else panic("who?")]))
    expect accounts[1] == accounts[0] and accounts[2] == accounts[0]

    var throttle = "stop.", halt = ""
    for line in accounts[0] {
      if line.cut_text("sets the throttle to ").1 is some(notch) {
        throttle = notch
        if notch == "stop." { halt = "" }
      } else if line.cut_text("sets a halt at ").1 is some(place) {
        halt = " Halt at {place}"
      } else {
        expect line.replace("The engine has halted", " Halt") == halt
        (throttle, halt) = ("stop.", "")
      }
    }

    status = headline("cy")
    expect status.contains("throttle {throttle}")
    expect status.ends_with("rails.{halt}") or status.ends_with("rail.{halt}")
  })
}
