// Parses a player's line into a command.
import ./motion { Throttle }

pub type Command = nothing | help | crew | say(Text) | quit | status | drive(Throttle)

// A line that isn't a command, with advice for the player.
pub data Unclear { advice: Text }

pub const help: Str = """
  DRIVE
    go [slow|half|full]  open the throttle. The engine brakes by itself
    stop                 bring it to a stand
  SEE
    status               the engine and the rails
  TALK
    say WORDS    crew    help    quit
  """

pub fn parse(line: [u8]) -> Command fails Unclear {
  text = line.utf8() else fail Unclear { advice: "that isn't UTF-8 text" }

  // With a control character, speech could pass for news, or take over someone's terminal.
  if text.char_list().any(c => c != '\t' and c.is_unsafe_to_print()) {
    fail Unclear { advice: "that line has a character that can't be shown" }
  }

  lowered = text.lower_ascii()
  match lowered.words().list()[..] {
    [] => :nothing
    ["help"] => :help
    ["crew"] => :crew
    ["say", _, ..] => :say(text.trim()["say".size..].trim())
    ["quit"] => :quit
    ["status"] => :status
    ["go"] => :drive(:half)
    ["go", notch] =>
      :drive(Throttle.from_name(notch) else fail Unclear { advice: "go slow, half or full" })
    ["stop"] => :drive(:stop)
    else => fail Unclear { advice: "that isn't a command. Try `help`" }
  }
}
