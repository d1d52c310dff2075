// How fast the engine may go. Distances are in paces, and a speed is the paces rolled in one tick.

pub const top_speed = 8

pub type Speed = Int where 0 <= it <= top_speed

pub table Throttle | speed: Speed {
  stop             | 0
  slow             | 2
  half             | 4
  full             | 8
}

// How much further the engine rolls with its brakes on. They take off one pace in each tick.
pub fn braking_distance(speed: Speed) -> Int {
  claim result == range_list(0, speed).sum()

  speed * (speed - 1) / 2
}

// Whether an engine that rolls one tick at this speed can still stop within this many paces.
pub spec fn can_stop_from(speed: Int, room: Int) -> Bool { speed * (speed + 1) <= 2 * room }

// Chooses the next tick's speed, given the speed that's wanted and the paces of track that are
// left.
pub fn next_speed(speed: Speed, wanted: Speed, room: Int) -> Speed {
  proved require braking_distance(speed) <= room

  // After this tick there's still room to stop, and that takes no sudden change of speed.
  claim result + braking_distance(result) <= room
  claim speed - 1 <= result <= speed + 1

  // The brakes always work, and the engine never stalls while it has track.
  claim if speed > wanted { result == speed - 1 } else { result <= wanted }
  claim if wanted > 0 and room > 0 { result > 0 }

  // It's no slower than it has to be.
  claim if result < min(wanted, speed + 1) { not can_stop_from(result + 1, room) }

  if speed < wanted and has_room_for(speed + 1, room) { return speed + 1 }
  if speed <= wanted and has_room_for(speed, room) { return speed }
  speed - 1
}

// The fastest that the engine may roll in this tick, if it's to stand within this many paces.
pub fn speed_limit(room: Size) -> Speed {
  claim every speed in 0..=top_speed { (speed <= result) == can_stop_from(speed, room) }

  var speed: Speed = top_speed
  while not has_room_for(speed, room) { speed -= 1 }
  speed
}

fn has_room_for(speed: Speed, room: Int) -> Bool { speed + braking_distance(speed) <= room }
