import random
import ./limits { FirstNight, UseCount }
import ./words { Refusal }

expect parse_entrance("  HOST aNN ") == :knock(:host("Ann"))
expect parse_entrance("join ABCDE bob") == :knock(:join("abcde", "Bob"))
expect parse("Say  Not  ME, señor") == :say("Not  ME, señor")

test "a name is a few plain letters" {
  name = each("<Ann>", "r2d2", "zoë", "abcdefghijklmnopq")
  expect parse_entrance("host {name}") fails Refusal {
    reason: "a name is 1 to 16 letters, from A to Z.",
  }
}

test "a message can't move the cursor or start a new line" {
  expect parse("say hi{each("\r", "\u{1b}[2J", "\u{2028}")}Morning 1") fails Refusal {
    reason: "that line has a control character in it.",
  }
}

test "any bytes are either parsed or refused" (line: List<u8>) {
  _ = parse(line) catch _ {}
  _ = parse_entrance(line) catch _ {}
}

expect parse("role vet 2 honest guard watch guard")
  == :set_up(:define(Role { name: "Vet", side: :honest, powers: [:guard, :watch] }, 2))

expect parse("role Mole culprit") == :set_up(:define(Role { name: "Mole", side: :culprit }, 1))
expect parse("role vet 0 honest") fails Refusal { reason: "a role is for 1 to 12 players." }
expect parse("role vet 13 honest") fails Refusal { reason: "a role is for 1 to 12 players." }
expect parse("role vet 2") fails Refusal { reason: "a role is honest or culprit." }
expect parse("role vet honest fly") fails Refusal { reason: "\"fly\" isn't a power." }

expect parse("guard BOB") == :play(:plan(:visit(:guard, "Bob")))
expect parse("vote Nobody") == :play(:vote(none))
expect parse("swap bob") fails Refusal { reason: "type two names after \"swap\"." }
expect parse("guard") fails Refusal { reason: "type one name after \"guard\"." }
expect parse_entrance("host Nobody") fails Refusal { .. }

expect parse("clock 30 3600") == :set_up(:clock(30s, 1h))
expect parse("clock 29 60") fails Refusal { .. }
expect parse("clock 60 3601") fails Refusal { .. }

fn composed(powers: Str) -> Text {
  :set_up(:define(role, _)) = parse("role Vet honest {powers}") else panic("not a role")
  role.describe()
}

expect composed("search USES 2 from 2 watch") == "Vet (honest, search [from 2, uses 2] and watch)"
expect composed("guard swap uses 1 guard") == "Vet (honest, guard and swap [uses 1])"
expect composed("guard rests watch rests") == "Vet (honest, guard [rests] and watch [rests])"

test "limits may be typed in any order, and are shown in one" (
  from: FirstNight,
  count: UseCount,
  chosen: [Bool; 4],
  seed: Int,
) {
  all: List<Text> = ["from {from}", "uses {count}", "rests", "roams"]
  shown = [0, 1, 2, 3].filter(at => chosen[at]).map(at => all[at])
  var typed = copy shown, rng = random.new(seed)
  rng.shuffle(edit typed)
  brackets = if shown.is_empty() { "" } else { " [{shown.join(", ")}]" }
  expect composed("swap {typed.join(" ")} watch") == "Vet (honest, swap{brackets} and watch)"
}

test "a mistake in a limit is refused with its reason" {
  (powers, reason) = each(
    ("roams", "\"roams\" has to come after the power that it limits."),
    ("guard from", "type a number from 2 to 9 after \"from\"."),
    ("guard from 10", "type a number from 2 to 9 after \"from\"."),
    ("guard uses watch", "type a number from 1 to 9 after \"uses\"."),
    ("guard uses -1", "type a number from 1 to 9 after \"uses\"."),
    ("guard uses 99999999999999999999", "type a number from 1 to 9 after \"uses\"."),
    ("guard uses 2 2", "\"2\" isn't a power."),
    ("guard rests 2", "\"2\" isn't a power."),
    ("guard uses 2 roams uses 2", "guard has the limit \"uses\" twice."),
    ("guard from 2 from 3", "guard has the limit \"from\" twice."),
    ("guard watch guard roams", "guard has limits, so it can only be named once."),
    ("guard rests guard rests", "guard has limits, so it can only be named once."),
  )

  expect composed(powers) fails Refusal { reason }
}
