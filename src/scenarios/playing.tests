// The course of a match: its plans, votes and secrets, and its clock.
import server/scenarios { close, wait }
import ../main { with_server }
import ./players {
  Party, all_type, gather, names, plain_thief, plain_vet, receive, reports_in, seconds_left, send,
  take_turns, type_at_once,
}

// A night for the house's roles for six. The Chatterbox frees the way to the Stablehand's stall,
// but the Signwriter has moved its sign.
fn first_night(party: Party) -> List<(Text, Text)> {
  prankster = party.holder("Prankster")
  groom = party.holder("Groom")
  signwriter = party.holder("Signwriter")
  hand = party.holder("Stablehand")
  [
    (prankster, "unlatch {hand}"),
    (groom, "guard {hand}"),
    (party.holder("Chatterbox"), "distract {groom}"),
    (signwriter, "swap {hand} {signwriter}"),
    (party.holder("Tracker"), "follow {prankster}"),
    (hand, "sleep"),
  ]
}

fn first_reports(party: Party) -> List<List<Text>> {
  prankster = party.holder("Prankster")
  groom = party.holder("Groom")
  signwriter = party.holder("Signwriter")
  hand = party.holder("Stablehand")
  [
    ["Report 1: You unlatched the stall marked {hand}."],
    ["Report 1: Someone kept you talking all night, and you got nothing done."],
    ["Report 1: You chattered all night at the stall marked {groom}."],
    ["Report 1: You swapped the signs of {hand} and {signwriter}."],
    ["Report 1: Footprints led from the stall marked {prankster} to {signwriter}'s stall."],
    ["Report 1: You slept soundly."],
  ]
}

test "README.md's example reaches its first morning, whoever is the Thief" with scenarios {
  with_server(() => {
    var thieves = Set<Text>()
    while thieves.size < 6 {
      party = gather(6)
        .deal(["role Thief culprit unlatch distract watch", "role Rider 5 honest distract watch"])
      thieves.add(party.holder("Thief"))
      heard = take_turns([
        ("Ann", "distract Bob"),
        ("Bob", "distract Ann"),
        ("Cat", "watch Eve"),
        ("Dan", "watch Eve"),
        ("Eve", "sleep"),
        ("Fay", "sleep"),
      ])

      expect heard[..2].all(text => text.contains("Report 1: Your plan got tangled"))
      expect heard[2].ends_with("""
        The sun is up, and every pony is in its stall.
        Report 1: You watched the stall marked Eve, and saw Dan.

        Day 1, with Ann, Bob, Cat, Dan, Eve and Fay. Debate with "say", then "vote NAME" or "vote nobody".
        It ends in 300 seconds, or when everyone has chosen.

        """)
      party.break_up()
    }
  })
}

test "a match is played from the deal to the verdict, and then another can start" with scenarios {
  with_server(() => {
    party = gather(6).deal()
    prankster = party.holder("Prankster")
    chatterbox = party.holder("Chatterbox")
    signwriter = party.holder("Signwriter")
    expect send("Gus", "join {party.code} gus")
      .ends_with("Sorry, that room is in the middle of a match.\n")
    expect send("Ann", "start") == "Sorry, that has to wait until the match is over.\n"
    expect send("Ann", "story") == "Sorry, that has to wait until the match is over.\n"

    heard = take_turns(first_night(party))
    expect heard.map(text => reports_in(text)) == first_reports(party)
    expect heard.all(text => text.contains("{signwriter}'s pony is loose!"))

    voters = party.all_but(signwriter)
    for text in take_turns(voters.map(name => (name, "vote {prankster}"))) {
      expect text.contains("{prankster} is sent home.") and text.contains("honest riders win!")
      expect text.contains("but was distracted by {chatterbox}.")
    }

    expect receive(signwriter).contains(send(party.holder("Groom"), "story"))
    expect party.deal().holders("Prankster").size == 1
  })
}

test "a match in which nobody does anything is drawn, with one report for each night"
    with scenarios {
  with_server(() => {
    _ = gather(6).deal()
    wait(30m)
    for name in names[..6] {
      heard = receive(name)
      expect reports_in(heard) == [1, 2, 3].map(number => "Report {number}: You slept soundly.")
      expect heard.contains("it's a draw")
    }
  })
}

test "everyone gets one report, and the same one, whoever types first" with scenarios {
  with_server(() => {
    party = gather(6).deal()
    heard = type_at_once(first_night(party))
    expect heard.map(text => reports_in(text)) == first_reports(party)
  })
}

test "the first plan stands, whether the last player's comes before a second try or after it"
    with scenarios {
  with_server(() => {
    party = gather(6).deal([plain_thief, plain_vet])
    (thief, vet, hands) = (party.holder("Thief"), party.holder("Vet"), party.holders("Stablehand"))
    _ = all_type(hands, "sleep")

    var moves: List<(Text, Text)> = [(vet, "guard {hands[0]}"), (vet, "guard {hands[1]}")]
    moves.insert(each(0, 1, 2), (thief, "unlatch {hands[1]}"))
    var heard = ""
    for (name, line) in moves {
      reply = send(name, line)
      expect reply.contains("Sorry, ") == (line == "guard {hands[1]}")
      if name == vet { heard.add(reply) }
    }

    heard.add(receive(vet))
    expect heard.contains("{hands[1]}'s pony is loose!")
    expect reports_in(heard)
      == ["Report 1: You guarded the stall marked {hands[0]}. Nobody tried the latch."]
  })
}

test "a refused line uses nothing up, and a plan is final for one night, even after a rejoin"
    with scenarios {
  with_server(() => {
    party = gather(6).deal([plain_thief, plain_vet])
    (thief, vet, hands) = (party.holder("Thief"), party.holder("Vet"), party.holders("Stablehand"))
    expect send(vet, "guard Zed") == "Sorry, nobody in this match is called Zed.\n"
    expect send(vet, "watch {hands[0]}") == "Sorry, your role can't watch.\n"
    expect send(vet, "guard {hands[0]}") == "Your plan is to guard {hands[0]}'s stall.\n"

    refusal = "Sorry, your plan is to guard {hands[0]}'s stall, and that is final.\n"
    for line in ["sleep", "guard {hands[0]}", "guard Zed", "watch {hands[0]}"] {
      expect send(vet, line) == refusal
    }

    expect (hands + [thief]).all(name => receive(name) == "")

    close(vet)
    _ = party.come_back(vet)
    expect send(vet, "guard {hands[1]}") == refusal

    _ = all_type(hands + [thief], "sleep")
    _ = all_type(party.players, "vote nobody")
    expect send(vet, "guard {hands[1]}") == "Your plan is to guard {hands[1]}'s stall.\n"
  })
}

test "players are told that a plan is final, even to sleep, but can change a vote" with scenarios {
  with_server(() => {
    _ = gather(6)
    expect send("Ann", "help").contains("plan for the night, which is final")
    expect send("Ann", "start").contains("\"sleep\". A plan is final.\n")
    _ = send("Ann", "sleep")
    expect send("Ann", "sleep") == "Sorry, your plan is to sleep, and that is final.\n"

    _ = all_type(names[1..6], "sleep")
    _ = send("Ann", "vote Bob")
    expect send("Ann", "vote Cat") == "Ann votes for Cat.\n"
    expect all_type(names[1..6], "vote nobody")[0].contains(", 1 for Cat (Ann).\n")
  })
}

test "plans and whispers are secret, and those who are out aren't heard" with scenarios {
  with_server(() => {
    party = gather(6).deal(["role thief 2 culprit unlatch"])
    (thieves, honest) = (party.holders("Thief"), party.holders("Stablehand"))

    expect send(thieves[0], "whisper you or me?") == "<{thieves[0]}, whispering> you or me?\n"
    expect send(thieves[0], "unlatch {thieves[1]}")
      == "Your plan is to unlatch {thieves[1]}'s stall.\n"
    expect receive(thieves[1]) == "<{thieves[0]}, whispering> you or me?\n"
    expect send(honest[0], "whisper hi") == "Sorry, only culprits who are still in can whisper.\n"
    expect send(honest[1], "say hi") == "Sorry, the stables are quiet until morning.\n"
    expect honest.all(name => receive(name) == "")

    _ = take_turns((honest + [thieves[1]]).map(name => (name, "sleep")))
    _ = receive(thieves[0])
    expect send(thieves[0], "whisper oops") == "<{thieves[0]}, whispering> oops\n"
    expect send(thieves[1], "say traitor!") == "<{thieves[1]}, out> traitor!\n"
    expect send(thieves[1], "whisper hi") == "Sorry, only culprits who are still in can whisper.\n"
    expect send(thieves[1], "vote {thieves[0]}") == "Sorry, you are out of the match.\n"
    expect (honest + [thieves[0]]).all(name => receive(name) == "")
  })
}

test "the roll call shows who is out and how each has voted, but nothing of the plans"
    with scenarios {
  with_server(() => {
    party = gather(6).deal()
    groom = party.holder("Groom")
    signwriter = party.holder("Signwriter")
    tracker = party.holder("Tracker")
    hand = party.holder("Stablehand")
    before = send(groom, "who").lines()[..7].join("\n")
    _ = send(party.holder("Prankster"), "unlatch {hand}")
    expect send(groom, "who").starts_with("{before}\nSeconds left: 11")

    _ = take_turns(first_night(party)[1..])
    lines = send(groom, "vote {tracker}\nwho")
    expect lines.lines()
      .any(line => line.starts_with("  {signwriter} is") and line.ends_with(" out"))
    expect lines.lines()
      .any(line => line.starts_with("  {groom} is") and line.ends_with(" voting for {tracker}"))
  })
}

test "after the warning, the roll call still has the votes, who is cut off and the time left"
    with scenarios {
  with_server(() => {
    _ = gather(7).deal(["clock 30 30"]).finish("sleep")
    _ = take_turns([("Ann", "vote Cat"), ("Fay", "vote nobody")])
    close("Fay")
    while not receive("Dan").contains("15 seconds are left.") {}

    roll_call = send("Dan", "who")
    expect roll_call.contains("\n  Ann is the host and voting for Cat\n")
    expect roll_call.contains("\n  Fay is cut off and voting for nobody\n")
    expect 13 <= seconds_left(roll_call) <= 15
  })
}

test "a night lasts two minutes and a day five, unless the host says otherwise" with scenarios {
  with_server(() => {
    _ = gather(6)
    expect send("Ann", "start").ends_with("It ends in 120 seconds, or when everyone has chosen.\n")
    wait(121s)
    expect receive("Ann").ends_with("It ends in 300 seconds, or when everyone has chosen.\n")
  })
}

test "the clock gives a warning, and then ends the night with the plans that are in"
    with scenarios {
  with_server(() => {
    party = gather(6).deal(["clock 60 30"])
    groom = party.holder("Groom")
    tracker = party.holder("Tracker")
    _ = send(party.holder("Prankster"), "unlatch {groom}")
    wait(50s)
    expect receive(tracker) == "15 seconds are left.\n"

    wait(11s)
    morning = receive(tracker)
    expect morning.contains("{groom}'s pony is loose!")
    expect reports_in(morning) == ["Report 1: You slept soundly."]
    expect morning.ends_with("It ends in 30 seconds, or when everyone has chosen.\n")
  })
}

test "a night that ends early doesn't end again at its deadline" with scenarios {
  with_server(() => {
    _ = take_turns(first_night(gather(6).deal()))
    wait(4m)
    expect receive("Ann") == ""
  })
}

test "a plan that races the deadline is either in the one report or refused" with scenarios {
  with_server(() => {
    party = gather(6).deal(["clock 30 300"])
    wait(26s + 500ms * each(0..8))
    moves = first_night(party)
    heard = type_at_once(moves, then_wait: 10s)
    for at, (_, line) in moves {
      [report] = reports_in(heard[at]) else panic("not one report in: {heard[at]}")
      is_late = heard[at].contains("Sorry, ")
      expect report.ends_with("You slept soundly.") == (is_late or line == "sleep")
    }
  })
}
