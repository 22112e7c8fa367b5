// Who the host is, and how they set up and start a match.
import server/scenarios { close, wait }
import ../main { with_server }
import ./players {
  all_type, bobs_match, cut_off, gather, honest_win, names, plain_thief, receive, send, wait_until,
}

fn hosts_announced(heard: Str) -> List<Text> {
  heard.lines().filter_map(line => "{try line.strip_suffix(" is now the host.")}")
}

test "only the host composes roles, and the next to have joined takes over" with scenarios {
  with_server(() => {
    _ = gather(3)
    expect send("Bob", "roles").starts_with("The house's roles for 6 players:\n  1 x Chatterbox")
    expect send("Bob", "role thief culprit unlatch") == "Sorry, only the host, Ann, can do that.\n"
    _ = send("Ann", "role thief 2 culprit unlatch swap\nrole dog honest guard\ndrop dog\nquit")
    expect send("Cat", "roles") == """
      The host has composed 2 x Thief (culprit, unlatch and swap).
      The host has composed 1 x Dog (honest, guard).
      The host has dropped the Dog.
      Ann has left.
      Bob is now the host.
      The host's roles for 6 players:
        4 x Stablehand (honest, no powers)
        2 x Thief (culprit, unlatch and swap)

      """
    expect send("Bob", "drop thief").ends_with("The host has dropped the Thief.\n")
  })
}

test "the host can only drop a role of their own, and the house's are back once none is left"
    with scenarios {
  with_server(() => {
    party = gather(7)
    expect send("Ann", "drop Groom") == "Sorry, the host has made no such role.\n"
    expect send("Ann", "role Stablehand honest guard")
      == "Sorry, that name is kept for those with no other role.\n"
    expect party.players.all(name => receive(name) == "")

    _ = send("Ann", "role Vet honest guard\ndrop Vet")
    expect send("Ann", "roles").starts_with("The house's roles for 7 players:\n")
  })
}

test "the roles and the clock outlast the match, and the host who set them" with scenarios {
  with_server(() => {
    waiting = gather(7)
    clock = "A night now lasts up to 45 seconds, and a day 90.\n"
    expect send("Ann", "{plain_thief}\nclock 45 90").ends_with(clock)
    expect waiting.all_but("Ann").all(name => receive(name).ends_with(clock))
    party = waiting.deal()
    _ = party.finish_round(party.holder("Thief"))
    _ = send("Ann", "quit")

    opening = send("Bob", "start")
    expect opening.contains("""
      The roles in this match:
        5 x Stablehand (honest, no powers)
        1 x Thief (culprit, unlatch)
      Your role:
      """)
    expect opening.ends_with("It ends in 45 seconds, or when everyone has chosen.\n")
    expect all_type(party.all_but("Ann"), "sleep")[0]
      .ends_with("It ends in 90 seconds, or when everyone has chosen.\n")
  })
}

test "between matches, the roles leave out a player who is cut off, as the start does"
    with scenarios {
  with_server(() => {
    party = gather(8).deal()
    wait(30m)
    close("Hal")
    _ = receive("Ann")
    (heading, seven) = send("Ann", "roles").cut('\n')
    expect heading == "The house's roles for 7 players:" and seven?.contains("Accomplice") == false

    _ = party.come_back("Hal")
    eight = send("Hal", "roles")
    expect eight.starts_with("The house's roles for 8 players:") and eight.contains("Accomplice")

    close("Hal")
    _ = receive("Ann")
    expect send("Ann", "start").contains("The roles in this match:\n{seven else ""}Your role: ")
  })
}

test "a start that's refused drops nobody, and nobody else hears of it" with scenarios {
  with_server(() => {
    party = gather(6).deal()
    close("Fay")
    wait(30m)
    _ = receive("Bob")
    expect send("Ann", "start").ends_with("and there are 5.\n")
    expect receive("Bob") == ""
    expect party.come_back("Fay").contains("Fay is back.")
  })
}

test "while the host is out, the next who is in is the host, and can kick" with scenarios {
  with_server(() => {
    party = bobs_match(7)
    for heard in party.bob_unlatches("Ann") {
      (before, after) = heard.cut_text("Ann's pony is loose!")
      expect hosts_announced(before) == [] and hosts_announced(after else "") == ["Bob"]
    }

    wait_until(cut_off("Fay") + 60s)
    expect send("Ann", "kick Fay")
      == "Fay has been cut off.\nSorry, only the host, Bob, can do that.\n"
    expect send("Bob", "kick Fay")
      == "Fay has been cut off.\nBob has kicked Fay, who was cut off.\n"

    for heard in all_type(["Bob", "Cat", "Dan", "Eve", "Gus"], "vote Bob") + [receive("Ann")] {
      expect heard.contains("the honest riders win!") and hosts_announced(heard) == ["Ann"]
    }

    expect send("Ann", "start").contains("The match begins, with Ann, Bob, Cat, Dan, Eve and Gus.")
  })
}

test "a new host is announced after the news, and before the prompt or the verdict" with scenarios {
  with_server(() => {
    party = bobs_match(7)
    for heard in party.bob_unlatches("Ann")[2..] {
      expect heard.contains("Report 1: You slept soundly.\nBob is now the host.\n\nDay 1, with ")
    }

    dusk = "Bob is sent home. Bob's role was Thief (culprit, unlatch).\n"
    for heard in all_type(party.all_but("Ann"), "vote Bob") {
      expect heard.contains("{dusk}Ann is now the host.\n\n{honest_win}")
    }
  })
}

test "when the host's quit ends the match, the new host is announced once, before the tally"
    with scenarios {
  with_server(() => {
    _ = bobs_match(7).bob_unlatches("Dan")
    _ = all_type(["Bob", "Cat", "Eve", "Fay", "Gus"], "vote Bob")
    _ = send("Ann", "quit")

    heard = receive("Cat")
    expect heard.starts_with("""
      Ann has left.
      Bob is now the host.

      Votes: 5 for Bob (Bob, Cat, Eve, Fay and Gus).
      """)
    expect heard.contains(honest_win) and hosts_announced(heard) == ["Bob"]
  })
}

test "with only a player who is out connected, there's no host, but the room stays open"
    with scenarios {
  with_server(() => {
    party = bobs_match(7)
    _ = party.bob_unlatches("Ann")
    dawn = Clock.monotonic()
    close("Ann")
    _ = party.come_back("Ann")
    for name in names[1..7] { expect receive(name) == "" }

    for name in names[1..7] { close(name) }
    _ = receive("Ann")

    refusal = "Sorry, there is no host until someone who is in comes back.\n"
    expect not send("Ann", "who").contains("host")
    expect send("Ann", "start") == refusal
    wait(60s)
    expect send("Ann", "kick Bob") == refusal

    wait_until(dawn + 11m)
    expect party.come_back("Dan").contains("Dan is back.\nDan is now the host.\n")
    expect receive("Ann").ends_with("Dan is back.\nDan is now the host.\n")
  })
}
