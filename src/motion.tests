// The speeds of a run from a standstill until the engine stands again.
fn run(wanted: Speed, paces: Int) -> List<Int> {
  var speeds = List<Int>(), speed: Speed = 0, room = paces
  loop {
    speed = next_speed(speed, wanted, room)
    if speed == 0 { return speeds }
    speeds.push(speed)
    room -= speed
  }
}

expect run(8, 0) == []
expect run(0, 50) == []
expect run(8, 8) == [1, 2, 2, 2, 1]
expect run(8, 72) == [1, 2, 3, 4, 5, 6, 7, 8, 8, 7, 6, 5, 4, 3, 2, 1]

expect [0, 1, 2, 3, 35, 36, 999].map(room => speed_limit(room)) == [0, 1, 1, 2, 7, 8, 8]

test "the engine stops exactly at the end of the track" (paces: u8) {
  expect run(each(1..=top_speed), paces).sum() == paces
}
