// Parses a player's line into a command.
import ./geometry { Heading, Joint, Piece, Shape, Square }
import ./motion { Throttle }
import ./railway { rail_count }

const max_coordinate = 1_000_000_000_000_000  // Millions of years away at full speed.

pub type Command =
  | nothing
  | help
  | crew
  | say(Text)
  | quit
  | status
  | village
  | freight
  | look
  | look_at(Square)
  | map
  | drive(Throttle)
  | stop_at(Square)
  | forage
  | work(Job)

pub type Count = Int where 1 <= it <= rail_count

// With no count, a job is for as many rails as there are.
pub type Job =
  | lift(Count?)
  | pass(Count?)
  | lay(List<Shape>)
  | lay_exactly(Piece)
  | lay_stakes
  | undo
  | survey
  | stake(List<Shape>)
  | unstake(Count?)
  | load
  | drop(number: Int)

// A line that isn't a command, with advice for the player.
pub data Unclear { advice: Text }

pub const help: Str = """
  WORK
    lift [N]             lift the rails that the engine has left behind
    pass [N]             pass them along the deck to the bow
    survey               chart the land ahead, and look for outposts
    stake ROUTE          plan further ahead, as in `stake straight left` or `stake sl`
    unstake [N]          pull up the farthest stakes
    lay [ROUTE]          lay rails along the stakes, or along this route
    lay SHAPE at X Y HEADING HEIGHT    lay one only if the railhead is there
    undo                 take back the last rail laid
    forage               gather timber while the engine stands
    The shapes are straight =, left and right (, and up and down /.
    Rails come round in order, and only the first four at the bow are in reach.
  FREIGHT
    load                 take an outpost's crate, while the engine stands by it
    drop N               throw away that crate for good
    freight              our renown, and where each crate is bound
    Roll within a square of a crate's destination to earn its worth in renown,
    or half if it's late. Crates cost coal. At 1000, the village is legendary.
  DRIVE
    go [slow|half|full]  open the throttle. The engine brakes by itself
    stop at X Y          set a halt on the route ahead. The engine brakes for it,
                         and stands there until the next `go`
    stop                 bring it to a stand, and clear any halt
  SEE
    look [X Y]           the land around the engine, or any that we have seen
    map                  the whole journey
    status               the engine, the stores and the rails
    village              who lives aboard
  TALK
    say WORDS    crew    help    quit
  """

pub fn parse(line: [u8]) -> Command fails Unclear {
  text = line.utf8() else fail Unclear { advice: "that isn't UTF-8 text" }

  // With a control character, speech could pass for news, or take over someone's terminal.
  if text.char_list().any(c => c != '\t' and c.is_unsafe_to_print()) {
    fail Unclear { advice: "that line has a character that can't be shown" }
  }

  lowered = text.lower_ascii()
  words = lowered.words().list()
  match words[..] {
    [] => :nothing
    ["help"] => :help
    ["crew"] => :crew
    ["say", _, ..] => :say(text.trim()["say".size..].trim())
    ["quit"] => :quit
    ["status"] => :status
    ["village"] => :village
    ["freight"] => :freight
    ["look"] => :look
    ["look", x, y] => :look_at(parse_square(x, y))
    ["map"] => :map
    ["go"] => :drive(:half)
    ["go", notch] =>
      :drive(Throttle.from_name(notch) else fail Unclear { advice: "go slow, half or full" })
    ["stop"] => :drive(:stop)
    ["stop", "at", east, north] if east.to_int() is some(x) and north.to_int() is some(y) =>
      :stop_at(Square { x, y })
    ["stop", "at", ..] => fail Unclear { advice: "say where, as in stop at 6 7" }
    ["lift"] => :work(:lift(none))
    ["lift", count] => :work(:lift(parse_count(count)))
    ["pass"] => :work(:pass(none))
    ["pass", count] => :work(:pass(parse_count(count)))
    ["lay", shape, "at", x, y, heading, height] => {
      [only] = parse_route([shape]) else fail Unclear { advice: "`at` places just one piece" }
      :work(:lay_exactly(Piece { start: parse_joint(x, y, heading, height), shape: only }))
    }
    ["lay", _, ..] => :work(:lay(parse_route(words[1..])))
    ["lay"] => :work(:lay_stakes)
    ["survey"] => :work(:survey)
    ["stake", _, ..] => :work(:stake(parse_route(words[1..])))
    ["unstake"] => :work(:unstake(none))
    ["unstake", count] => :work(:unstake(parse_count(count)))
    ["undo"] => :work(:undo)
    ["load"] => :work(:load)
    ["drop", word] if word.to_int() is some(number) => :work(:drop(number))
    ["drop", ..] => fail Unclear { advice: "give one crate's number, as `freight` shows it" }
    ["forage"] => :forage
    else => fail Unclear { advice: "that isn't a command. Try `help`" }
  }
}

fn parse_count(word: Str) -> Count {
  if word.to_int() is some(number) and Count.of(number) is some(count) { return count }
  fail Unclear { advice: "give a number from 1 to {rail_count}" }
}

// Each word is a shape's name, or the initials of several.
fn parse_route(words: [Str]) -> List<Shape> {
  var route = List<Shape>()
  for word in words {
    if Shape.from_name(word) is some(shape) {
      route.push(shape)
      continue
    }

    for initial in word.bytes {
      route.push(Shape.all.first_where(shape => shape.name[0] == initial) else fail Unclear {
        advice: "a route is made of straight, left, right, up and down, or s l r u d",
      })
    }
  }

  if route.size > rail_count { fail Unclear { advice: "there are only {rail_count} rails" } }
  route
}

fn parse_joint(x: Str, y: Str, heading: Str, height: Str) -> Joint {
  Joint {
    square: parse_square(x, y),
    heading: Heading.from_name(heading)
      else fail Unclear { advice: "a heading is north, east, south or west" },
    height: parse_coordinate(height),
  }
}

fn parse_square(x: Str, y: Str) -> Square {
  Square { x: parse_coordinate(x), y: parse_coordinate(y) }
}

fn parse_coordinate(word: Str) -> Int {
  number = word.to_int() else fail Unclear { advice: "a place is given in whole numbers" }
  if not (-max_coordinate <= number <= max_coordinate) {
    fail Unclear { advice: "that's too far away" }
  }

  number
}
