fn notice(news: Str) -> Notice { Notice { news } }

test "notices are numbered in order, and only those that haven't been told pile up" {
  var board = Noticeboard.new()
  board.post([notice("a"), notice("b")], last_told: 0)
  board.post([notice("c")], last_told: 0)
  expect board.after(1) == [(2, notice("b")), (3, notice("c"))]

  board.post([], last_told: 3)
  expect board.posted.size() == 1 and board.after(3).is_empty()

  // This change was asked for before the crew had been told any.
  board.post([notice("d")], last_told: 0)
  expect board.after(3) == [(4, notice("d"))]
}
