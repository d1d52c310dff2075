expect title_for(each(0, 24)) == "unknown"
expect title_for(each(25, 99)) == "talked of"
expect title_for(each(100, 299)) == "trusted"
expect title_for(each(300, 999)) == "famous"
expect title_for(each(1_000, 1_000_000)) == "legendary"

expect [4, 7, 8, 23, 24].map(population => room_for(population)) == [1, 1, 2, 5, 6]

const badger_landing = Square { x: 32, y: 8 }

test "a crate is on time up to the 81st tick after its loading, and is paid for once" {
  (ticks, earned) = each((1, 27), (81, 27), (82, 13), (1_000_000, 13))
  var freight = Freight.new()
  _ = freight.load(Square { x: 6, y: 7 }, badger_landing, 50)
  expect freight.deliver(badger_landing, 50 + ticks).map(it => (it.is_on_time, it.earned))
    == [(earned == 27, earned)]
  expect freight.deliver(badger_landing, 50 + ticks).is_empty()
  expect freight.renown == earned
}

test "crates go down in the order loaded, and a title comes with the one that earns it" {
  var freight = Freight.new()
  elsewhere = freight.load(Square { x: 0, y: 0 }, Square { x: 0, y: 24 }, 0)
  for (x, y) in [(32, 30), (8, 8), (52, 8)] { _ = freight.load(Square { x, y }, badger_landing, 0) }

  deliveries = freight.deliver(badger_landing, 61)
  expect deliveries.map(it => it.earned) == [22, 24, 10]
  expect deliveries.map(it => it.new_title) == [none, "talked of", none]
  expect freight.aboard == [elsewhere] and freight.renown == 56
}
