expect parse("  Say  Mind the LAKE ") == :say("Mind the LAKE")
expect parse(" \t") == :nothing

expect parse(
  each("say", "crew 2", "dance", "say hi\r* bo steps down.", "say \u{1b}[2J")
) fails Unclear { .. }

expect parse("lay sl RIGHT ud") == :work(:lay([:straight, :left, :right, :up, :down]))
expect parse("lift 40") == :work(:lift(40))

expect parse(
  each("lift 0", "pass 41", "lift x", "lay sx", "lay {"s".repeat(41)}", "go fast")
) fails Unclear { .. }

expect parse(
  each("lay ss at 6 0 east 3", "lay s at 6 0 up 3", "lay s at -9223372036854775808 0 west 3")
) fails Unclear { .. }

expect parse("Drop 41") == :work(:drop(41))
expect parse(each("drop", "drop all", "drop 1 2", "load 1")) fails Unclear { .. }

expect parse("Stop AT 6 -7") == :stop_at(Square { x: 6, y: -7 })

expect parse([u8(0xff)]) fails Unclear { .. }

test "any line is a command or gets advice" (line: List<u8>) {
  _ = parse(line) catch e {
    expect not e.advice.is_empty()
    return
  }
}
