expect parse("  Say  Mind the LAKE ") == :say("Mind the LAKE")
expect parse(" \t") == :nothing

expect parse(
  each("say", "crew 2", "dance", "say hi\r* bo steps down.", "say \u{1b}[2J")
) fails Unclear { .. }

expect parse([u8(0xff)]) fails Unclear { .. }

test "any line is a command or gets advice" (line: List<u8>) {
  _ = parse(line) catch e {
    expect not e.advice.is_empty()
    return
  }
}
