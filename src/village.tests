import ./country { Supplies }
import ./geometry { Square }

fn outpost_with(food: Size) -> Outpost {
  Outpost {
    name: "Tin End",
    square: Square { x: 0, y: 0 },
    supplies: Supplies { food },
    settler: "Pim the poet",
  }
}

test "a settler comes only if there's three days' food for everyone, and a bunk" {
  var village = Village { food: 0 }
  expect not village.call_at(outpost_with(14))
  expect village.call_at(outpost_with(1))
  expect village.people().last() == "Pim the poet, of Tin End"

  for _ in 0..30 { _ = village.call_at(outpost_with(100)) }
  expect village.population() == 24
}

test "hunger sends the newest settler away, but never a founder" {
  var village = Village { food: 11, settlers: ["Pim", "Rue"] }
  expect village.eat() == :enough
  expect village.eat() == :too_little_so_leaves("Rue")
  expect village.eat() == :too_little_so_leaves("Pim")
  expect village.eat() == :too_little
  expect village.population() == 4
}
