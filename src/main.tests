// The listener and its connections. What players see is tested by subject, in scenarios/.
import sockets
import server/scenarios { checkpoint, close, send_sigterm, wait }
import ./scenarios/players {
  all_type, bobs_match, cut_off, gather, leaving, names, plain_thief, receive, reports_in, send,
  stablehand, take_turns, type_at_once, wait_until, word_after,
}

pub fn with_server(scenario: fn()) {
  scenarios.run(main, settings: ["--listen", "127.0.0.1:8090"], scenario)
}

test "a shutdown says goodbye, and doesn't wait for an idle player" with scenarios {
  with_server(() => {
    _ = gather(1)
    since = checkpoint()
    send_sigterm()
    expect receive("Ann") == "The server is shutting down. Goodbye.\n"
    expect since.exit_codes() == [0]
  })
}

test "a player who is cut off is waited for, and comes back to just one report" with scenarios {
  with_server(() => {
    party = gather(6).deal()
    close("Fay")
    heard = take_turns(names[..5].map(name => (name, "sleep")))
    expect heard.all(text => text.contains("Fay has been cut off.") and reports_in(text) == [])

    wait(2m)
    expect send("thief", "rejoin {party.code} {"0".repeat(32)}")
      .ends_with("that key doesn't fit.\n")
    expect send("thief", "join {party.code} fay")
      == "Sorry, that room is in the middle of a match.\n"
    expect reports_in(party.come_back("Fay")) == ["Report 1: You slept soundly."]

    // A second connection takes over from the first, and isn't sent the report again.
    expect reports_in(send("phone", party.rejoins["Fay"])) == []
    expect receive("Fay") == "This connection no longer has a place in the room. Goodbye.\n"
    expect send("phone", "notes").ends_with("\n  Report 1: You slept soundly.\n")
    expect send("phone", "vote nobody") == "Fay votes for nobody.\n"
  })
}

test "a player whose connection died unnoticed still gets their report" with scenarios {
  with_server(() => {
    party = gather(6).deal()

    // Fay never reads this connection again, but it stays open, so the server sends the report.
    wait(121s)
    expect send("phone", party.rejoins["Fay"]).count("Report 1: You slept soundly.") == 1
  })
}

test "after a match, those who are away can hear the story, or give up their place" with scenarios {
  with_server(() => {
    party = gather(6).deal()
    close("Fay")
    wait(30m)
    _ = receive("Ann")
    match each("rejoin", "join", "start") {
      "rejoin" => expect party.come_back("Fay").contains("Night 3, as it really happened")
      "join" => expect send("Fay", "join {party.code} fay").contains("Welcome, Fay.")
      else =>
        expect send("Ann", "start") == "Sorry, a match needs 6 to 12 players, and there are 5.\n"
    }
  })
}

test "the host can remove a player, whose key then doesn't work" with scenarios {
  with_server(() => {
    var party = gather(2)
    party.add("Fay")
    expect send("Bob", "kick fay").ends_with("Sorry, only the host, Ann, can do that.\n")
    expect send("Ann", "kick fay\nwho")
      .ends_with("Fay has left.\nIn room {party.code}:\n  Ann is the host\n  Bob\n")
    expect receive("Fay") == "This connection no longer has a place in the room. Goodbye.\n"
    expect send("phone", party.rejoins["Fay"]).ends_with("Sorry, that key doesn't fit.\n")
  })
}

test "a web page can't post commands" with scenarios {
  with_server(() => {
    party = gather(1)
    _ = send("browser", "POST / HTTP/1.1\r\nHost: localhost\r\n\r\njoin {party.code} spy")
    expect receive("Ann") == ""
  })
}

test "a client that isn't in a room is dropped after ten silent minutes" with scenarios {
  with_server(() => {
    _ = receive("Zed")
    wait(9m + 50s)
    expect receive("Zed") == ""
    wait(1m)
    expect receive("Zed") == "You were silent for too long. Goodbye.\n"
  })
}

test "whoever rejoins isn't offered a use that they have just spent" with scenarios {
  with_server(() => {
    party = gather(6).deal([plain_thief, "role Inspector honest search uses 1"])
    (inspector, thief) = (party.holder("Inspector"), party.holder("Thief"))
    expect send("phone", party.rejoins[inspector])
      .ends_with("\n  search [uses 1]: ready, with 1 use left.\n")

    _ = send("phone", "search {thief}")
    heard = send("tablet", party.rejoins[inspector])
    expect heard.contains("\n  Your search has 0 uses left.\n")
    expect heard.ends_with(". Your plan is to search {thief}'s stall, and that is final.\n")

    // A player with no limits is told which plan stands too.
    _ = send(thief, "sleep")
    expect send("laptop", party.rejoins[thief])
      .ends_with(". Your plan is to sleep, and that is final.\n")
  })
}

test "whoever rejoins is told which plan stands, or else offered their powers" with scenarios {
  with_server(() => {
    party = bobs_match(6)
    _ = send("Bob", "unlatch Cat")
    for name in ["Bob", "Dan"] { close(name) }

    night = "\nNight 1, with Ann, Bob, Cat, Dan, Eve and Fay."
    expect party.come_back("Bob")
      .ends_with("{night} Your plan is to unlatch Cat's stall, and that is final.\n")
    expect party.come_back("Dan").ends_with("{night} Type \"sleep\". A plan is final.\n")
  })
}

const fay_is_kicked = "Ann has kicked Fay, who was cut off.\n"

test "a kick ends the night that was waiting for that player, whose key then doesn't fit"
    with scenarios {
  with_server(() => {
    party = bobs_match(6)
    since = cut_off("Fay")
    _ = all_type(names[..5], "sleep")
    wait_until(since + 60s)

    for name in names[..5] {
      expect send(name, if name == "Ann" { "kick Fay" } else { "" }) == """
        {fay_is_kicked}
        The sun is up, and every pony is in its stall.
        {leaving("Fay", stablehand)}Report 1: You slept soundly.

        Day 1, with Ann, Bob, Cat, Dan and Eve. Debate with "say", then "vote NAME" or "vote nobody".
        It ends in 300 seconds, or when everyone has chosen.

        """
    }

    expect party.come_back("Fay").ends_with("Sorry, that key doesn't fit.\n")
  })
}

test "the count starts afresh after a rejoin, and what remains is rounded up" with scenarios {
  with_server(() => {
    party = bobs_match(6)
    wait_until(cut_off("Fay") + 50s)
    _ = party.come_back("Fay")
    since = cut_off("Fay")
    _ = receive("Ann")

    wait_until(since + 20s)
    expect send("Ann", "kick Fay") == "Sorry, it's too soon to kick Fay: 40 seconds remain.\n"
    wait_until(since + 59.5s)
    expect send("Ann", "kick Fay")
      == "15 seconds are left.\nSorry, it's too soon to kick Fay: 1 second remains.\n"
    wait_until(since + 60s)
    expect send("Ann", "kick Fay") == fay_is_kicked
  })
}

test "the count runs on from a night into the day" with scenarios {
  with_server(() => {
    _ = bobs_match(6)
    left = word_after(send("Ann", "who"), "Seconds left: ").trim_suffix(".").to_int()
    wait(1s * (left else panic("no time")) - 30s)
    since = cut_off("Fay")
    wait_until(since + 32s)
    expect receive("Ann").contains("\nDay 1, with Ann, Bob, Cat, Dan, Eve and Fay.")

    wait_until(since + 59s)
    expect send("Ann", "kick Fay") == "Sorry, it's too soon to kick Fay: 1 second remains.\n"
    wait_until(since + 60s)
    expect send("Ann", "kick Fay") == fay_is_kicked
  })
}

test "a kicked player's plan stands, and they go out as a quitter when the night ends"
    with scenarios {
  with_server(() => {
    _ = bobs_match(6)
    _ = send("Bob", "unlatch Cat")
    since = cut_off("Bob")
    _ = all_type(["Ann", "Cat", "Eve", "Fay"], "sleep")
    wait_until(since + 60s)
    expect send("Ann", "kick Bob") == "Ann has kicked Bob, who was cut off.\n"
    expect send("Ann", "who").lines()[1..6].join("\n")
      == "  Ann is the host\n  Cat\n  Dan\n  Eve\n  Fay"

    departure = leaving("Bob", "Thief (culprit, unlatch)")
    dawn = send("Dan", "sleep")
    expect dawn.starts_with("""
      Bob has been cut off.
      Ann has kicked Bob, who was cut off.
      Your plan is to sleep.

      Cat's pony is loose! Cat runs after it, and is out. Cat's role was {stablehand}.
      {departure}
      """)
    expect dawn.contains("the honest riders win!")
    expect dawn.contains("""
      Night 1, as it really happened:
        Bob set out to unlatch Cat's stall. Cat's pony got out.
        Ann, Cat, Dan, Eve and Fay slept.
        {departure}
      """)
  })
}

test "a kicked player's missing vote counts for nothing, and they go out after the vote"
    with scenarios {
  with_server(() => {
    _ = bobs_match(6)
    _ = all_type(names[..6], "sleep")
    since = cut_off("Fay")
    _ = all_type(["Ann", "Bob", "Cat"], "vote Dan")
    _ = all_type(["Dan", "Eve"], "vote nobody")
    _ = receive("Ann")
    wait_until(since + 60s)
    expect send("Ann", "kick Fay").starts_with("""
      {fay_is_kicked}
      Votes: 3 for Dan (Ann, Bob and Cat), 2 for nobody (Dan and Eve).
      Dan is sent home. Dan's role was {stablehand}.
      {leaving("Fay", stablehand)}
      Night 2, with Ann, Bob, Cat and Eve.
      """)
  })
}

test "a kick that's refused says why, changes nothing, and is heard by nobody else" with scenarios {
  with_server(() => {
    party = bobs_match(6)
    wait_until(cut_off("Fay") + 60s)
    for name in names[..5] { _ = receive(name) }

    for (sender, line, reason) in [
      ("Ann", "kick Bob", "Bob is connected, so can't be kicked from a match."),
      ("Ann", "kick Ann", "Ann is connected, so can't be kicked from a match."),
      ("Ann", "kick Zed", "nobody here is called Zed."),
      ("Ann", "clock 30 30", "that has to wait until the match is over."),
      ("Cat", "kick Fay", "only the host, Ann, can do that."),
    ] {
      expect send(sender, line) == "Sorry, {reason}\n"
      expect names[..5].all(name => receive(name) == "")
    }

    expect party.come_back("Fay").contains("Fay is back.")
    expect send("Ann", "kick Fay")
      == "Fay is back.\nSorry, Fay is connected, so can't be kicked from a match.\n"
  })
}

test "a new host can kick the old one" with scenarios {
  with_server(() => {
    _ = bobs_match(6)
    wait_until(cut_off("Ann") + 60s)
    for name in names[1..6] {
      expect send(name, if name == "Bob" { "kick Ann" } else { "" })
        == "Ann has been cut off.\nBob is now the host.\nBob has kicked Ann, who was cut off.\n"
    }
  })
}

test "help explains a kick during a match" with scenarios {
  with_server(() => {
    expect send("Ann", "help").contains("has been cut off for 60 seconds, as if they had quit")
  })
}

test "when a kick races a rejoin, just one of them is accepted" with scenarios {
  with_server(() => {
    party = gather(6).deal()
    wait_until(cut_off("Fay") + 60s)

    var moves: List<(Text, Text)> = [("Ann", "kick Fay"), ("phone", party.rejoins["Fay"])]
    if each(false, true) { moves.reverse() }
    replies = type_at_once(moves).join("")

    is_kicked = replies.contains(fay_is_kicked)
    expect replies.contains("Sorry, that key doesn't fit.") == is_kicked
    expect replies.contains("Sorry, Fay is connected") == not is_kicked
    expect receive("Bob")
      == "Fay has been cut off.\n{if is_kicked { fay_is_kicked } else { "Fay is back.\n" }}"
  })
}

// The simulated network has no TCP timers, so this goes by what the system is asked to do, and
// slow/silence.py tries the real thing.
test "however a player gets in, their connection ends within 75 silent seconds, but outlasts ten"
    with scenarios {
  with_server(() => {
    party = gather(2)
    line = each("host zed", "join {party.code} zed", party.rejoins["Bob"])
    earlier = Sockets.set_option.calls.size
    _ = send("phone", line)

    var times = Map<sockets.SocketOption, Duration>()
    for call in Sockets.set_option.calls[earlier..] {
      if call.args.value is :time(time) { times[call.args.what] = time }
    }

    expect times.has(:user_timeout)
      and times.has(:keepalive_idle)
      and times.has(:keepalive_interval)
    (patience, interval) = (times[:user_timeout], times[:keepalive_interval])

    // At worst, a line is sent just as the probes give up, and is then waited for in its turn.
    expect patience + interval + patience <= 75s

    // At worst, a break begins just as the first probe is due.
    expect times[:keepalive_idle] + 10s + interval < patience
  })
}

test "only those who are out learn that one of them is cut off or back, and she can't be kicked"
    with scenarios {
  with_server(() => {
    party = bobs_match(7)
    _ = party.bob_unlatches("Cat")
    _ = all_type(party.players, "vote Dan")

    for connection in ["phone", "tablet"] { _ = send(connection, party.rejoins["Cat"]) }
    expect_no_sign_of_cat()
    since = cut_off("tablet")
    for time in [1s, 60s] {
      wait_until(since + time)
      expect_no_sign_of_cat()
    }

    expect receive("Dan") == "Cat is back.\nCat is back.\nCat has been cut off.\n"
    expect send("Dan", "who").contains("\n  Cat is cut off and out\n")

    others = party.all_but("Cat")
    _ = all_type(others, "sleep")
    _ = all_type(others, "vote Bob")
    for name in others { expect send(name, "who").contains("\n  Cat is cut off\n") }
  })
}

fn expect_no_sign_of_cat() {
  expect send("Ann", "kick Cat") == "Sorry, Cat is already out.\n"
  for name in ["Ann", "Bob", "Eve", "Fay", "Gus"] {
    heard = send(name, "who")
    expect heard.starts_with("In room ") and heard.contains("\n  Cat is out\n")
  }
}

const no_such_key = "Sorry, that key doesn't fit.\n"

// Fay votes for Bob and is cut off, and the others end the match. Returns what her rejoin should
// get once she has lost her place.
fn end_without_fay(others: [Text]) -> Text {
  _ = send("Fay", "vote Bob")
  close("Fay")
  heard = all_type(others, "vote Bob")[0]
  verdict = "The match is over. No culprit is left, so the honest riders win!\n"
  story = (heard.cut_text(verdict).1 else panic("no verdict")).cut_text("\nThe host can type").0
  expect story.contains("Night 1, as it really happened:")
  "{verdict}{story}Sorry, you no longer have a place in that room.\n"
}

test "whoever is dropped by a start can still get the story, until the next match ends"
    with scenarios {
  with_server(() => {
    party = bobs_match(7)
    _ = all_type(party.players, "sleep")
    others = party.all_but("Fay")
    farewell = end_without_fay(others)
    _ = send("Ann", "start")
    for name in party.players { _ = receive(name) }

    expect party.come_back("Fay") == farewell
    expect send("Fay", "who") == "Sorry, type \"host NAME\" or \"join ROOM NAME\" first.\n"
    expect party.come_back("Fay") == farewell
    for name in others { expect receive(name) == "" }

    for _ in 0..3 {
      _ = all_type(others, "sleep")
      expect party.come_back("Fay") == farewell
      _ = all_type(others, "vote nobody")
    }

    expect party.come_back("Fay") == no_such_key
  })
}

test "whoever loses their name to a newcomer gets the story, unlike one who quit the match"
    with scenarios {
  with_server(() => {
    party = bobs_match(7)
    _ = all_type(party.players, "sleep")
    _ = send("Gus", "quit")
    farewell = end_without_fay(names[..5])
    _ = send("newcomer", "join {party.code} Fay")

    _ = receive("phone")
    expect send("phone", party.rejoins["Fay"]) == farewell
    expect send("phone", party.rejoins["Gus"]) == no_such_key
    expect send("newcomer", "say hello") == "<Fay> hello\n"
  })
}
