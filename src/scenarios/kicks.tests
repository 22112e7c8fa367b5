// Kicks, between matches and during one.
import server/scenarios { wait }
import ../main { with_server }
import ./players {
  all_type, bobs_match, cut_off, gather, leaving, names, receive, seconds_left, send, stablehand,
  type_at_once, wait_until,
}

const fay_is_kicked = "Ann has kicked Fay, who was cut off.\n"

test "the host can remove a player, whose key then doesn't work" with scenarios {
  with_server(() => {
    var party = gather(2)
    party.add("Fay")
    expect send("Bob", "kick fay").ends_with("Sorry, only the host, Ann, can do that.\n")
    expect send("Ann", "kick fay\nwho")
      .ends_with("Fay has left.\nIn room {party.code}:\n  Ann is the host\n  Bob\n")
    expect receive("Fay") == "This connection no longer has a place in the room. Goodbye.\n"
    expect send("phone", party.rejoins["Fay"]).ends_with("Sorry, that key doesn't fit.\n")
  })
}

test "a kick ends the night that was waiting for that player, whose key then doesn't fit"
    with scenarios {
  with_server(() => {
    party = bobs_match(6)
    since = cut_off("Fay")
    _ = all_type(names[..5], "sleep")
    wait_until(since + 60s)

    for name in names[..5] {
      expect send(name, if name == "Ann" { "kick Fay" } else { "" }) == """
        {fay_is_kicked}
        The sun is up, and every pony is in its stall.
        {leaving("Fay", stablehand)}Report 1: You slept soundly.

        Day 1, with Ann, Bob, Cat, Dan and Eve. Debate with "say", then "vote NAME" or "vote nobody".
        It ends in 300 seconds, or when everyone has chosen.

        """
    }

    expect party.come_back("Fay").ends_with("Sorry, that key doesn't fit.\n")
  })
}

test "a kicked player's plan stands, and they go out as a quitter when the night ends"
    with scenarios {
  with_server(() => {
    _ = bobs_match(6)
    _ = send("Bob", "unlatch Cat")
    since = cut_off("Bob")
    _ = all_type(["Ann", "Cat", "Eve", "Fay"], "sleep")
    wait_until(since + 60s)
    expect send("Ann", "kick Bob") == "Ann has kicked Bob, who was cut off.\n"
    expect send("Ann", "who").lines()[1..6].join("\n")
      == "  Ann is the host\n  Cat\n  Dan\n  Eve\n  Fay"

    departure = leaving("Bob", "Thief (culprit, unlatch)")
    dawn = send("Dan", "sleep")
    expect dawn.starts_with("""
      Bob has been cut off.
      Ann has kicked Bob, who was cut off.
      Your plan is to sleep.

      Cat's pony is loose! Cat runs after it, and is out. Cat's role was {stablehand}.
      {departure}
      """)
    expect dawn.contains("the honest riders win!")
    expect dawn.contains("""
      Night 1, as it really happened:
        Bob set out to unlatch Cat's stall. Cat's pony got out.
        Ann, Cat, Dan, Eve and Fay slept.
        {departure}
      """)
  })
}

test "a kicked player's missing vote counts for nothing, and they go out after the vote"
    with scenarios {
  with_server(() => {
    _ = bobs_match(6)
    _ = all_type(names[..6], "sleep")
    since = cut_off("Fay")
    _ = all_type(["Ann", "Bob", "Cat"], "vote Dan")
    _ = all_type(["Dan", "Eve"], "vote nobody")
    _ = receive("Ann")
    wait_until(since + 60s)
    expect send("Ann", "kick Fay").starts_with("""
      {fay_is_kicked}
      Votes: 3 for Dan (Ann, Bob and Cat), 2 for nobody (Dan and Eve).
      Dan is sent home. Dan's role was {stablehand}.
      {leaving("Fay", stablehand)}
      Night 2, with Ann, Bob, Cat and Eve.
      """)
  })
}

test "the count starts afresh after a rejoin, and what remains is rounded up" with scenarios {
  with_server(() => {
    party = bobs_match(6)
    wait_until(cut_off("Fay") + 50s)
    _ = party.come_back("Fay")
    since = cut_off("Fay")
    _ = receive("Ann")

    wait_until(since + 20s)
    expect send("Ann", "kick Fay") == "Sorry, it's too soon to kick Fay: 40 seconds remain.\n"
    wait_until(since + 59.5s)
    expect send("Ann", "kick Fay")
      == "15 seconds are left.\nSorry, it's too soon to kick Fay: 1 second remains.\n"
    wait_until(since + 60s)
    expect send("Ann", "kick Fay") == fay_is_kicked
  })
}

test "the count runs on from a night into the day" with scenarios {
  with_server(() => {
    _ = bobs_match(6)
    wait(1s * seconds_left(send("Ann", "who")) - 30s)
    since = cut_off("Fay")
    wait_until(since + 32s)
    expect receive("Ann").contains("\nDay 1, with Ann, Bob, Cat, Dan, Eve and Fay.")

    wait_until(since + 59s)
    expect send("Ann", "kick Fay") == "Sorry, it's too soon to kick Fay: 1 second remains.\n"
    wait_until(since + 60s)
    expect send("Ann", "kick Fay") == fay_is_kicked
  })
}

test "a kick that's refused says why, changes nothing, and is heard by nobody else" with scenarios {
  with_server(() => {
    party = bobs_match(6)
    wait_until(cut_off("Fay") + 60s)
    for name in names[..5] { _ = receive(name) }

    for (sender, line, reason) in [
      ("Ann", "kick Bob", "Bob is connected, so can't be kicked from a match."),
      ("Ann", "kick Ann", "Ann is connected, so can't be kicked from a match."),
      ("Ann", "kick Zed", "nobody here is called Zed."),
      ("Ann", "clock 30 30", "that has to wait until the match is over."),
      ("Cat", "kick Fay", "only the host, Ann, can do that."),
    ] {
      expect send(sender, line) == "Sorry, {reason}\n"
      expect names[..5].all(name => receive(name) == "")
    }

    expect party.come_back("Fay").contains("Fay is back.")
    expect send("Ann", "kick Fay")
      == "Fay is back.\nSorry, Fay is connected, so can't be kicked from a match.\n"
  })
}

test "a new host can kick the old one" with scenarios {
  with_server(() => {
    _ = bobs_match(6)
    wait_until(cut_off("Ann") + 60s)
    for name in names[1..6] {
      expect send(name, if name == "Bob" { "kick Ann" } else { "" })
        == "Ann has been cut off.\nBob is now the host.\nBob has kicked Ann, who was cut off.\n"
    }
  })
}

test "when a kick races a rejoin, just one of them is accepted" with scenarios {
  with_server(() => {
    party = gather(6).deal()
    wait_until(cut_off("Fay") + 60s)

    var moves: List<(Text, Text)> = [("Ann", "kick Fay"), ("phone", party.rejoins["Fay"])]
    if each(false, true) { moves.reverse() }
    replies = type_at_once(moves).join("")

    is_kicked = replies.contains(fay_is_kicked)
    expect replies.contains("Sorry, that key doesn't fit.") == is_kicked
    expect replies.contains("Sorry, Fay is connected") == not is_kicked
    expect receive("Bob")
      == "Fay has been cut off.\n{if is_kicked { fay_is_kicked } else { "Fay is back.\n" }}"
  })
}

test "help explains a kick during a match" with scenarios {
  with_server(() => {
    expect send("Ann", "help").contains("has been cut off for 60 seconds, as if they had quit")
  })
}
