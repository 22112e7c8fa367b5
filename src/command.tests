import ./words { Refusal }

expect parse_entrance("  HOST aNN ") == :host("Ann")
expect parse_entrance("join ABCDE bob") == :join("abcde", "Bob")
expect parse("Say  Not  ME, señor") == :say("Not  ME, señor")

test "a name is a few plain letters" {
  name = each("<Ann>", "r2d2", "zoë", "abcdefghijklmnopq")
  expect parse_entrance("host {name}") fails Refusal {
    reason: "a name is 1 to 16 letters, from A to Z.",
  }
}

test "a message can't move the cursor or start a new line" {
  expect parse("say hi{each("\r", "\u{1b}[2J", "\u{2028}")}Morning 1") fails Refusal {
    reason: "that line has a control character in it.",
  }
}

test "any bytes are either parsed or refused" (line: List<u8>) {
  _ = parse(line) catch _ {}
  _ = parse_entrance(line) catch _ {}
}
