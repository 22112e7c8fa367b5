// The limits that a host can put on a power.
import server/scenarios { close }
import ../main { with_server }
import ./players { all_type, gather, plain_thief, plain_vet, receive, reports_in, send }

fn sorry_not_tonight(power: Str, reason: Str) -> Text {
  "Sorry, you can't {power} tonight, since {reason}.\n"
}

test "limits are shown with their power, and a mistake in them changes nothing" with scenarios {
  with_server(() => {
    _ = gather(6)
    _ = send("Ann", "{plain_thief}\n{plain_vet}")
    _ = receive("Bob")
    for (powers, reason) in [
      ("uses 2 guard", "\"uses\" has to come after the power that it limits."),
      ("guard uses", "type a number from 1 to 9 after \"uses\"."),
      ("guard uses 0", "type a number from 1 to 9 after \"uses\"."),
      ("guard uses 10", "type a number from 1 to 9 after \"uses\"."),
      ("guard from 1", "type a number from 2 to 9 after \"from\"."),
      ("guard rests rests", "guard has the limit \"rests\" twice."),
      ("guard uses 1 guard", "guard has limits, so it can only be named once."),
    ] {
      expect send("Ann", "role Vet honest {powers}") == "Sorry, {reason}\n"
      expect send("Ann", "roles").contains("  1 x Vet (honest, guard)\n")
    }

    vets = "2 x Vet (honest, guard [from 9, uses 9, rests, roams] and watch [rests])"
    _ = send("Ann", "role Vet 2 honest guard roams rests uses 9 from 9 watch rests")
    expect receive("Bob") == "The host has composed {vets}.\n"
    expect send("Bob", "roles").contains("  {vets}\n")
  })
}

test "help and powers explain each limit" with scenarios {
  with_server(() => {
    _ = gather(1)
    text = send("Ann", each("help", "powers"))
    expect ["from N ", "uses N ", "rests ", "roams "].all(limit => text.contains(limit))
  })
}

test "a search waits for its first night and runs out, and the next match starts afresh"
    with scenarios {
  with_server(() => {
    var party = gather(6)
    _ = send("Ann", "{plain_thief}\nrole Inspector honest search uses 2 from 2 watch")
    expect send("Ann", "roles")
      .contains("1 x Inspector (honest, search [from 2, uses 2] and watch)\n")

    for _ in 0..2 {
      party = party.deal()
      (inspector, thief, hands) =
        (party.holder("Inspector"), party.holder("Thief"), party.holders("Stablehand"))
      expect send(inspector, "search {hands[0]}")
        == sorry_not_tonight("search", "it only works from night 2")
      expect (hands + [thief]).all(name => receive(name) == "")
      expect send(inspector, "watch {hands[0]}") == "Your plan is to watch {hands[0]}'s stall.\n"
      expect send(inspector, "search {hands[0]}").ends_with("and that is final.\n")
      _ = party.finish_round()

      expect send(inspector, "notes").ends_with("\n  Your search has 2 uses left.\n")
      expect send(inspector, "search {hands[0]}") == "Your plan is to search {hands[0]}'s stall.\n"
      expect send(inspector, "notes").ends_with("\n  Your search has 1 use left.\n")
      _ = party.finish_round(hands[1])

      _ = send(inspector, "search {thief}")
      expect party.finish("sleep", inspector).contains("It belongs to a culprit.")
      expect party.finish("vote nobody", inspector).contains("""
        . Type "watch NAME" or "sleep". A plan is final.
          search [from 2, uses 2]: not tonight, since it has no uses left.
        """)
      expect send(inspector, "search {hands[0]}")
        == sorry_not_tonight("search", "it has no uses left")
      story = party.finish_round(thief)
      expect story.contains("{inspector} set out to watch {hands[0]}'s stall. ")
      expect story.contains("{inspector} set out to search {hands[0]}'s stall (use 1 of 2). ")
      expect story.contains("{inspector} set out to search {thief}'s stall (use 2 of 2). ")
    }
  })
}

test "a distracted plan is a use, for that player alone, and even after a rejoin" with scenarios {
  with_server(() => {
    party = gather(6).deal([
      plain_thief,
      "role Inspector 2 honest search uses 1",
      "role Chatterbox honest distract",
    ])
    (inspectors, hand) = (party.holders("Inspector"), party.holders("Stablehand")[0])
    _ = send(inspectors[0], "search {hand}")
    _ = send(party.holder("Chatterbox"), "distract {inspectors[0]}")
    _ = party.finish_round()

    refusal = sorry_not_tonight("search", "it has no uses left")
    expect send(inspectors[0], "search {hand}") == refusal
    close(inspectors[0])
    _ = party.come_back(inspectors[0])
    expect send(inspectors[0], "search {hand}") == refusal
    expect send(inspectors[1], "search {hand}")
      .ends_with("Your plan is to search {hand}'s stall.\n")

    dusk = party.finish_round(inspectors[0], hand)
    expect dusk.contains("{inspectors[0]}'s role was Inspector (honest, search [uses 1]).\n")
    expect dusk.count("use") == 1
  })
}

test "a guard roams by the name that was typed, and not the stall that was reached" with scenarios {
  with_server(() => {
    party =
      gather(6).deal([plain_thief, "role Groom honest guard roams", "role Signwriter honest swap"])
    hands = party.holders("Stablehand")
    (groom, a, b) = (party.holder("Groom"), hands[0], hands[1])
    _ = send(groom, "guard {a}")
    _ = send(party.holder("Signwriter"), "swap {a} {b}")
    expect party.finish_round(listener: groom)
      .contains("\n  guard [roams]: ready, but you can't name {a}.\n")

    expect send(groom, "guard {a}") == "Sorry, your guard roams, and you named {a} last night.\n"
    expect send(groom, "guard {b}") == "Your plan is to guard {b}'s stall.\n"
    _ = party.finish_round()
    expect send(groom, "guard {a}") == "Your plan is to guard {a}'s stall.\n"
  })
}

test "a swap that roams needs two new names" with scenarios {
  with_server(() => {
    party = gather(6).deal([plain_thief, "role Signwriter honest swap roams"])
    (signwriter, thief, hands) =
      (party.holder("Signwriter"), party.holder("Thief"), party.holders("Stablehand"))
    _ = send(thief, "unlatch {hands[0]}")
    _ = party.finish_round(hands[1])
    _ = send(signwriter, "swap {thief} {hands[2]}")
    expect party.finish_round(hands[3], signwriter).contains("""
      . Type "sleep". A plan is final.
        swap [roams]: not tonight, since it roams, and too few names are new.
      """)

    for name in [thief, hands[2]] {
      for line in ["swap {signwriter} {name}", "swap {name} {signwriter}"] {
        expect send(signwriter, line)
          == "Sorry, your swap roams, and you named {name} last night.\n"
      }
    }
  })
}

test "a thief who was turned away still rests, and is waited for" with scenarios {
  with_server(() => {
    party = gather(6).deal(["role Thief culprit unlatch rests", "role Groom honest guard"])
    (thief, groom, hands) =
      (party.holder("Thief"), party.holder("Groom"), party.holders("Stablehand"))
    _ = send(thief, "unlatch {hands[0]}")
    _ = send(groom, "guard {hands[0]}")
    expect party.finish_round(listener: thief).contains(". Type \"sleep\". A plan is final.\n")

    expect send(thief, "unlatch {hands[1]}")
      == sorry_not_tonight("unlatch", "it rests for a night after each use")
    expect all_type(hands + [groom], "sleep").all(text => text == "Your plan is to sleep.\n")
    expect reports_in(send(thief, "sleep")) == ["Report 2: You slept soundly."]
    _ = party.finish("vote nobody")

    _ = send(thief, "unlatch {hands[1]}")
    expect party.finish("sleep").contains("{hands[1]}'s pony is loose!")
  })
}

test "unlatching isn't inherited for being used up, and an heir has uses of their own"
    with scenarios {
  with_server(() => {
    party = gather(8).deal(["role Thief culprit unlatch uses 1", "role Mate culprit distract"])
    (thief, mate, hands) =
      (party.holder("Thief"), party.holder("Mate"), party.holders("Stablehand"))
    _ = send(thief, "unlatch {hands[0]}")
    _ = party.finish_round()

    used_up = sorry_not_tonight("unlatch", "it has no uses left")
    expect send(thief, "unlatch {hands[1]}") == used_up
    expect send(mate, "unlatch {hands[1]}") == "Sorry, your role can't unlatch.\n"
    expect not send(mate, "notes").contains(" left.")
    expect party.finish_round(thief, mate).contains("""
      . Type "distract NAME" or "unlatch NAME" or "sleep". A plan is final.
        unlatch [uses 1]: ready, with 1 use left.
      """)

    _ = send(mate, "unlatch {hands[1]}")
    expect party.finish("sleep").contains("{hands[1]}'s pony is loose!")
    _ = party.finish("vote nobody")
    expect send(mate, "unlatch {hands[2]}") == used_up
    expect send(mate, "notes").ends_with("\n  Your unlatch has 0 uses left.\n")

    story = party.finish_round(mate)
    expect story.contains("{thief} set out to unlatch {hands[0]}'s stall (use 1 of 1). ")
    expect story.contains("{mate} set out to unlatch {hands[1]}'s stall (use 1 of 1). ")
  })
}

test "rounds before anyone may unlatch don't count towards a draw" with scenarios {
  with_server(() => {
    party = gather(6).deal(["role Thief culprit unlatch from 3"])
    for day in 1..=5 {
      expect party.finish_round().contains("it's a draw") == (day == 5)
    }
  })
}
