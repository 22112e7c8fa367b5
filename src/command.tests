import ./words { Refusal }

expect parse_entrance("  HOST aNN ") == :host("Ann")
expect parse_entrance("join ABCDE bob") == :join("abcde", "Bob")
expect parse("Say  Not  ME, señor") == :say("Not  ME, señor")

test "a name is a few plain letters" {
  name = each("<Ann>", "r2d2", "zoë", "abcdefghijklmnopq")
  expect parse_entrance("host {name}") fails Refusal {
    reason: "a name is 1 to 16 letters, from A to Z.",
  }
}

test "a message can't move the cursor or start a new line" {
  expect parse("say hi{each("\r", "\u{1b}[2J", "\u{2028}")}Morning 1") fails Refusal {
    reason: "that line has a control character in it.",
  }
}

test "any bytes are either parsed or refused" (line: List<u8>) {
  _ = parse(line) catch _ {}
  _ = parse_entrance(line) catch _ {}
}

expect parse("role vet 2 honest guard watch guard")
  == :set_up(:define(Role { name: "Vet", side: :honest, powers: [:guard, :watch] }, 2))

expect parse("role Mole culprit") == :set_up(:define(Role { name: "Mole", side: :culprit }, 1))
expect parse("role vet 0 honest") fails Refusal { reason: "a role is for 1 to 12 players." }
expect parse("role vet 13 honest") fails Refusal { reason: "a role is for 1 to 12 players." }
expect parse("role vet 2") fails Refusal { reason: "a role is honest or culprit." }
expect parse("role vet honest fly") fails Refusal { reason: "\"fly\" isn't a power." }

expect parse("guard BOB") == :play(:plan(:visit(:guard, "Bob")))
expect parse("vote Nobody") == :play(:vote(none))
expect parse("swap bob") fails Refusal { reason: "type two names after \"swap\"." }
expect parse("guard") fails Refusal { reason: "type one name after \"guard\"." }
expect parse_entrance("host Nobody") fails Refusal { .. }

expect parse("clock 30 3600") == :set_up(:clock(30s, 1h))
expect parse("clock 29 60") fails Refusal { .. }
expect parse("clock 60 3601") fails Refusal { .. }
