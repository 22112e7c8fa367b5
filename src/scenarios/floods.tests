// Clients who send too much, or try too often.
import server/scenarios { close, wait, write_bytes }
import ../main { with_server }
import ./players { gather, receive, reports_in, send }

type Noise = blank | too_long | not_utf8 | unknown | refused | accepted

fn Noise.line(self) -> List<u8> {
  match self {
    :blank => concat([" \n"])
    :too_long => concat(["x".repeat(501), "\n"])
    :not_utf8 => [0xff, '\n']
    :unknown => concat(["neigh\n"])
    :refused => concat(["kick zed\n"])
    :accepted => concat(["say hi\n"])
  }
}

type LinesEach = Int where 10 <= it <= 60
type Knock = no_room | wrong_key | taken_name

test "a flood is slowed, and doesn't cost a player who is cut off their report" with scenarios {
  with_server(() => {
    party = gather(6).deal()
    close("Fay")
    wait(121s)
    _ = receive("Bob")
    _ = send("Ann", List.filled(60, "say {"neigh ".repeat(80)}").join("\n"))
    early = receive("Bob").count("<Ann>")
    expect 40 <= early < 45
    wait(5s)
    expect early + receive("Bob").count("<Ann>") == 60

    wait(7m)
    missed = party.come_back("Fay")
    expect missed.contains("Some talk was skipped")
    expect reports_in(missed) == ["Report 1: You slept soundly.", "Report 2: You slept soundly."]
  })
}

test "a member's lines are slowed even if they are too long" with scenarios {
  with_server(() => {
    _ = gather(1)
    expect send("Ann", List.filled(100, "x".repeat(501)).join("\n")).count("Sorry") < 45
  })
}

test "any ninety lines take ten seconds, in a room or out of one" (noise: [Noise; 3], is_in: Bool)
    with scenarios {
  with_server(() => {
    if is_in { _ = gather(1) } else { _ = receive("Ann") }
    wait(1m)
    lines = List.filled_by(90, at => noise[at % 3].line()).join([])
    _ = write_bytes("Ann", lines + concat(["quit\n"]), 200ms)
    wait(9s)
    expect not receive("Ann").contains("Goodbye.")
    wait(2s)
    expect receive("Ann").ends_with("Goodbye.\n")
  })
}

test "rejoining doesn't buy another burst of talk" with scenarios {
  with_server(() => {
    var party = gather(1)
    party.add("Fay")
    talk = List.filled(30, "say neigh").join("\n")
    for number in 0..10 { _ = send("phone-{number}", "{party.rejoins["Fay"]}\n{talk}") }
    expect receive("Ann").count("<Fay>") < 60
  })
}

test "however a player spreads their talk, the room hears 40 lines, and then five a second" (
  lines_each: LinesEach,
  pauses: [Bool; 8],
) with scenarios {
  with_server(() => {
    began = Clock.monotonic()
    var party = gather(1)
    party.add("Fay")
    talk = List.filled(lines_each, "say neigh").join("\n")
    _ = send("Fay", talk)
    for number, pauses_first in pauses {
      if pauses_first { wait(1s) }
      _ = send("phone-{number}", "{party.rejoins["Fay"]}\n{talk}")
    }

    heard = receive("Ann").count("<Fay>")
    expect 10 <= heard <= 40 + 5 * ((Clock.monotonic() - began).seconds() + 1)
  })
}

test "guessing at rooms is slowed to five tries a second" with scenarios {
  with_server(() => {
    early = send("Zed", List.filled(200, "join nowhere zed").join("\n")).count("Sorry")
    wait(10s)
    expect 40 <= early < 45 and 50 <= receive("Zed").count("Sorry") < 55
  })
}

test "new connections don't buy more guesses at rooms" with scenarios {
  with_server(() => {
    guesses = List.filled(30, "join nowhere zed").join("\n")
    replies = List.filled_by(30, number => send("guess-{number}", guesses))
    expect replies.sum(reply => reply.count("no such room")) < 550
  })
}

test "however an address spreads its tries, it gets 500, and then five a second" (
  knock: Knock,
  lines_each: LinesEach,
  hangs_up: Bool,
) with scenarios {
  with_server(() => {
    party = gather(1)
    (line, answer) = match knock {
      :no_room => ("join nowhere zed", "no such room")
      :wrong_key => ("rejoin {party.code} 0", "doesn't fit")
      :taken_name => ("join {party.code} ann", "is taken")
    }

    began = Clock.monotonic()
    var answered = 0
    for number in 0..900 / min(lines_each, 40) {
      answered += send("guess-{number}", List.filled(lines_each, line).join("\n")).count(answer)
      if hangs_up { close("guess-{number}") }
    }

    expect 400 <= answered <= 500 + 5 * ((Clock.monotonic() - began).seconds() + 1)

    // Friends at that address aren't shut out for long.
    wait(20s)
    expect send("Bob", "join {party.code} bob").contains("Welcome, Bob.")
  })
}

test "one address can't open all the rooms" with scenarios {
  with_server(() => {
    for number in 0..20 { expect send("host-{number}", "host ann").contains("Welcome") }
    expect send("late", "host ann").ends_with("Sorry, your address has too many rooms open.\n")
    _ = send("host-0", "quit")
    expect send("late", "host ann").contains("Welcome")
  })
}
