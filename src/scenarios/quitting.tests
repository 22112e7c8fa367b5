// Players who quit during a match.
import server/scenarios
import ../main { with_server }
import ../words { listed }
import ./players {
  all_type, gather, leaving, names, plain_thief, plain_vet, receive, reports_in, send, stablehand,
  type_at_once,
}

test "a player who quits isn't waited for" with scenarios {
  with_server(() => {
    _ = gather(6).deal()
    for name in names[..5] { expect send(name, "sleep") == "Your plan is to sleep.\n" }
    _ = send("Fay", "quit")
    expect reports_in(receive("Ann")) == ["Report 1: You slept soundly."]
  })
}

test "a quitter's plan stands, and the story tells of it and of their leaving" with scenarios {
  with_server(() => {
    party = gather(6).deal([plain_thief, plain_vet])
    (thief, vet, hands) = (party.holder("Thief"), party.holder("Vet"), party.holders("Stablehand"))
    _ = all_type(hands, "sleep")
    _ = send(vet, "guard {hands[0]}\nquit")

    departure = leaving(vet, "Vet (honest, guard)")
    dawn = send(thief, "unlatch {hands[0]}")
    expect dawn.contains("every pony is in its stall.\n{departure}")
    expect reports_in(dawn)
      == ["Report 1: The stall marked {hands[0]} had a guard, so you crept away."]

    _ = all_type(hands + [thief], "vote {thief}")
    expect send(thief, "story").contains("""
      Night 1, as it really happened:
        {vet} set out to guard {hands[0]}'s stall. That saved {hands[0]}'s pony.
        {thief} set out to unlatch {hands[0]}'s stall. It was guarded by {vet}.
        {listed(hands)} slept.
        {departure}Day 1:
      """)
  })
}

test "a quitter can still be named, and if they lose their pony they go out that way alone"
    with scenarios {
  with_server(() => {
    party = gather(6).deal([plain_thief, plain_vet])
    (thief, vet, hands) = (party.holder("Thief"), party.holder("Vet"), party.holders("Stablehand"))
    _ = all_type(hands, "sleep")
    _ = send(vet, "guard {hands[0]}\nquit")

    dawn = send(thief, "unlatch {vet}")
    expect dawn.contains("Your plan is to unlatch {vet}'s stall.\n")
    expect dawn.contains("{vet}'s pony is loose!") and dawn.count("{vet}'s role was") == 1
    expect not all_type(hands + [thief], "vote {thief}")[0].contains("has left the stables")
  })
}

test "a culprit who quits goes out at dawn, and only then is unlatching inherited" with scenarios {
  with_server(() => {
    party = gather(8).deal([plain_thief, "role Mate culprit distract"])
    (thief, mate, hands) =
      (party.holder("Thief"), party.holder("Mate"), party.holders("Stablehand"))
    stayers = party.all_but(thief)

    _ = send(thief, "quit")
    expect send(mate, "unlatch {hands[0]}").ends_with("Sorry, your role can't unlatch.\n")
    expect all_type(hands, "sleep\nwho\nnotes").all(text => not text.contains("Thief"))

    dawn = send(mate, "sleep")
    expect dawn.contains(leaving(thief, "Thief (culprit, unlatch)"))
    expect dawn.contains("Day 1, with {listed(stayers)}.")

    _ = all_type(stayers, "vote nobody")
    _ = send(mate, "unlatch {hands[0]}")
    expect all_type(hands, "sleep")[1].contains("{hands[0]}'s pony is loose!")
  })
}

test "those who quit without voting count for nothing, and go out after the vote" with scenarios {
  with_server(() => {
    party = gather(6).deal([plain_thief, plain_vet])
    (thief, vet, hands) = (party.holder("Thief"), party.holder("Vet"), party.holders("Stablehand"))
    _ = all_type(party.players, "sleep")
    for name in reverse hands[..2] { _ = send(name, "quit") }
    _ = send(thief, "vote nobody")

    voters = (hands[2..] + [vet]).sorted()
    dusk = "Votes: 3 for {thief} ({listed(voters)}), 1 for nobody ({thief}).\n"
      + "{thief} is sent home. {thief}'s role was Thief (culprit, unlatch).\n"
      + leaving(hands[0], stablehand)
      + leaving(hands[1], stablehand)
    for text in all_type(voters, "vote {thief}") {
      expect text.contains("{dusk}\nThe match is over. No culprit is left")
      expect text.contains("Day 1:\n  {dusk.lines().join("\n  ")}\n")
    }
  })
}

test "the winner is judged once the quitters have gone out too" with scenarios {
  with_server(() => {
    party = gather(6).deal(["role Thief 2 culprit unlatch"])
    (thieves, hands) = (party.holders("Thief"), party.holders("Stablehand"))
    _ = all_type(hands, "sleep")
    _ = send(thieves[0], "unlatch {hands[0]}\nquit")

    dawn = send(thieves[1], "unlatch {hands[1]}")
    expect hands[..2].all(name => dawn.contains("{name}'s pony is loose!"))
    expect dawn.contains(leaving(thieves[0], "Thief (culprit, unlatch)"))
    expect dawn.contains("Day 1, with {listed((hands[2..] + [thieves[1]]).sorted())}.")
  })
}

test "a round in which a quitter goes out isn't a quiet one" with scenarios {
  with_server(() => {
    party = gather(6).deal([plain_thief, plain_vet])
    (thief, vet, hands) = (party.holder("Thief"), party.holder("Vet"), party.holders("Stablehand"))
    quits_by_day = each(false, true)
    var players = hands + [thief, vet]
    for round in 1..=6 {
      if round == 3 and not quits_by_day { _ = send(players.remove(0), "quit") }
      _ = all_type(players, "sleep")
      if round == 3 and quits_by_day { _ = send(players.remove(0), "quit") }
      expect all_type(players, "vote nobody")[0].contains("it's a draw") == (round == 6)
    }
  })
}

test "second tries and quits that are typed at once change nobody's morning" with scenarios {
  with_server(() => {
    party = gather(6).deal([plain_thief, plain_vet])
    (thief, vet, hands) = (party.holder("Thief"), party.holder("Vet"), party.holders("Stablehand"))
    moves: List<(Text, Text)> = [
      (vet, "guard {hands[0]}\nguard {hands[1]}"),
      (thief, "unlatch {hands[1]}\nunlatch {hands[0]}"),
      (hands[0], "sleep\nsleep"),
      (hands[1], "quit"),
      (hands[2], "quit"),
      (hands[3], "sleep"),
    ]

    heard = type_at_once(moves)
    expect heard[..3].all(text => text.count("Sorry, ") == 1)
    expect heard[0].contains(
      "{hands[1]}'s pony is loose! {hands[1]} runs after it, and is out. {hands[1]}'s role was {stablehand}.\n"
        + leaving(hands[2], stablehand)
        + "Report 1: You guarded the stall marked {hands[0]}. Nobody tried the latch.\n"
    )
  })
}
