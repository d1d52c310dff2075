test "a player who falls far behind misses news, is told so, and then hears again"
    with Aboard = new() {
  ann = join("ann") else panic("the name is free")
  bo = join("bo") else panic("the name is free")
  for _ in 0..200 { bo.tell_others("x".repeat(400)) }

  backlog = ann.take_news()
  expect backlog.size < max_unread_size + 100
  expect backlog.ends_with("x\n* You missed some news.\n")

  bo.tell_others("waves.")
  expect ann.take_news() == "* bo waves.\n"
  expect not bo.has_news()
}
