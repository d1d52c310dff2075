import ./news { notice_of_order, tell_others }

test "a player who falls far behind misses news, is told so, and then hears again"
    with Aboard = new() {
  ann = join("ann") else panic("the name is free")
  bo = join("bo") else panic("the name is free")
  for _ in 0..200 { tell_others(bo, "x".repeat(400)) }

  backlog = ann.take_news()
  expect backlog.size < max_unread_size + 100
  expect backlog.ends_with("x\n* You missed some news.\n")

  tell_others(bo, "waves.")
  expect ann.take_news() == "* bo waves.\n"
  expect not bo.has_news()
}

test "a player who is far behind still gets the reply to an order, and learns of any gap after it"
    with Aboard = new() {
  ann = join("ann") else panic("the name is free")
  bo = join("bo") else panic("the name is free")
  for _ in 0..2_000 { tell_others(bo, "waves a flag.") }

  var board = Noticeboard.new()
  board.post([notice_of_order(ann, "a halt at 2 0"), notice_of_order(bo, "a halt at 3 0")], 0)
  announce_from(board)
  announce_from(board)
  expect ann.take_news()
    .ends_with("* You missed some news.\nYou set a halt at 2 0.\n* You missed some news.\n")
  expect bo.take_news() == "* ann sets a halt at 2 0.\nYou set a halt at 3 0.\n"
}
