// Players who are cut off, and what their key gets them when they come back.
import server/scenarios { close, wait }
import ../main { with_server }
import ./players {
  all_type, bobs_match, cut_off, gather, honest_win, names, plain_thief, receive, reports_in, send,
  take_turns, wait_until,
}

const no_such_key = "Sorry, that key doesn't fit.\n"

// Takes the story from what a player heard as the honest won.
fn story_in(heard: Str) -> Text {
  rest = heard.cut_text("{honest_win}\n").1 else panic("no verdict")
  story = rest.cut_text("\nThe host can type").0
  expect story.contains("Night 1, as it really happened:")
  story
}

// What a key should get if it has lost its place since the match that had this story.
fn farewell_with(story: Str) -> Text {
  "{honest_win}\n{story}Sorry, you no longer have a place in that room.\n"
}

// Fay votes for Bob and is cut off, and the others end the match. Returns its story.
fn end_without_fay(others: [Text]) -> Text {
  _ = send("Fay", "vote Bob")
  close("Fay")
  story_in(all_type(others, "vote Bob")[0])
}

fn expect_no_sign_of_cat() {
  expect send("Ann", "kick Cat") == "Sorry, Cat is already out.\n"
  for name in ["Ann", "Bob", "Eve", "Fay", "Gus"] {
    heard = send(name, "who")
    expect heard.starts_with("In room ") and heard.contains("\n  Cat is out\n")
  }
}

test "a player who is cut off is waited for, and comes back to just one report" with scenarios {
  with_server(() => {
    party = gather(6).deal()
    close("Fay")
    heard = take_turns(names[..5].map(name => (name, "sleep")))
    expect heard.all(text => text.contains("Fay has been cut off.") and reports_in(text) == [])

    wait(2m)
    expect send("thief", "rejoin {party.code} {"0".repeat(32)}")
      .ends_with("that key doesn't fit.\n")
    expect send("thief", "join {party.code} fay")
      == "Sorry, that room is in the middle of a match.\n"
    expect reports_in(party.come_back("Fay")) == ["Report 1: You slept soundly."]

    // A second connection takes over from the first, and isn't sent the report again.
    expect reports_in(send("phone", party.rejoins["Fay"])) == []
    expect receive("Fay") == "This connection no longer has a place in the room. Goodbye.\n"
    expect send("phone", "notes").ends_with("\n  Report 1: You slept soundly.\n")
    expect send("phone", "vote nobody") == "Fay votes for nobody.\n"
  })
}

test "a player whose connection died unnoticed still gets their report" with scenarios {
  with_server(() => {
    party = gather(6).deal()

    // Fay never reads this connection again, but it stays open, so the server sends the report.
    wait(121s)
    expect send("phone", party.rejoins["Fay"]).count("Report 1: You slept soundly.") == 1
  })
}

test "whoever rejoins is told which plan stands, or else offered their powers" with scenarios {
  with_server(() => {
    party = bobs_match(6)
    _ = send("Bob", "unlatch Cat")
    for name in ["Bob", "Dan"] { close(name) }

    night = "\nNight 1, with Ann, Bob, Cat, Dan, Eve and Fay."
    expect party.come_back("Bob")
      .ends_with("{night} Your plan is to unlatch Cat's stall, and that is final.\n")
    expect party.come_back("Dan").ends_with("{night} Type \"sleep\". A plan is final.\n")
  })
}

test "whoever rejoins isn't offered a use that they have just spent" with scenarios {
  with_server(() => {
    party = gather(6).deal([plain_thief, "role Inspector honest search uses 1"])
    (inspector, thief) = (party.holder("Inspector"), party.holder("Thief"))
    expect send("phone", party.rejoins[inspector])
      .ends_with("\n  search [uses 1]: ready, with 1 use left.\n")

    _ = send("phone", "search {thief}")
    heard = send("tablet", party.rejoins[inspector])
    expect heard.contains("\n  Your search has 0 uses left.\n")
    expect heard.ends_with(". Your plan is to search {thief}'s stall, and that is final.\n")

    // A player with no limits is told which plan stands too.
    _ = send(thief, "sleep")
    expect send("laptop", party.rejoins[thief])
      .ends_with(". Your plan is to sleep, and that is final.\n")
  })
}

test "only those who are out learn that one of them is cut off or back, and she can't be kicked"
    with scenarios {
  with_server(() => {
    party = bobs_match(7)
    _ = party.bob_unlatches("Cat")
    _ = all_type(party.players, "vote Dan")

    for connection in ["phone", "tablet"] { _ = send(connection, party.rejoins["Cat"]) }
    expect_no_sign_of_cat()
    since = cut_off("tablet")
    for time in [1s, 60s] {
      wait_until(since + time)
      expect_no_sign_of_cat()
    }

    expect receive("Dan") == "Cat is back.\nCat is back.\nCat has been cut off.\n"
    expect send("Dan", "who").contains("\n  Cat is cut off and out\n")

    others = party.all_but("Cat")
    _ = all_type(others, "sleep")
    _ = all_type(others, "vote Bob")
    for name in others { expect send(name, "who").contains("\n  Cat is cut off\n") }
  })
}

test "after a match, those who are cut off can hear the story, or give up their place"
    with scenarios {
  with_server(() => {
    party = gather(6).deal()
    close("Fay")
    wait(30m)
    _ = receive("Ann")
    match each("rejoin", "join", "start") {
      "rejoin" => expect party.come_back("Fay").contains("Night 3, as it really happened")
      "join" => expect send("Fay", "join {party.code} fay").contains("Welcome, Fay.")
      else =>
        expect send("Ann", "start") == "Sorry, a match needs 6 to 12 players, and there are 5.\n"
    }
  })
}

test "whoever is dropped by a start can still get the story, until the next match ends"
    with scenarios {
  with_server(() => {
    party = bobs_match(7)
    _ = all_type(party.players, "sleep")
    others = party.all_but("Fay")
    farewell = farewell_with(end_without_fay(others))
    _ = send("Ann", "start")
    for name in party.players { _ = receive(name) }

    expect party.come_back("Fay") == farewell
    expect send("Fay", "who") == "Sorry, type \"host NAME\" or \"join ROOM NAME\" first.\n"
    expect party.come_back("Fay") == farewell
    for name in others { expect receive(name) == "" }

    for _ in 0..3 {
      _ = all_type(others, "sleep")
      expect party.come_back("Fay") == farewell
      _ = all_type(others, "vote nobody")
    }

    expect party.come_back("Fay") == no_such_key
  })
}

test "whoever loses their name to a newcomer gets the story, unlike one who quit the match"
    with scenarios {
  with_server(() => {
    party = bobs_match(7)
    _ = all_type(party.players, "sleep")
    _ = send("Gus", "quit")
    farewell = farewell_with(end_without_fay(names[..5]))
    _ = send("newcomer", "join {party.code} Fay")

    _ = receive("phone")
    expect send("phone", party.rejoins["Fay"]) == farewell
    expect send("phone", party.rejoins["Gus"]) == no_such_key
    expect send("newcomer", "say hello") == "<Fay> hello\n"
  })
}

test "a host who kicks herself after a match can still get its story" with scenarios {
  with_server(() => {
    party = bobs_match(7)
    story = story_in(party.finish_round("Bob"))
    expect send("Ann", "kick Ann")
      == "This connection no longer has a place in the room. Goodbye.\n"
    for name in party.all_but("Ann") {
      expect receive(name) == "Ann has left.\nBob is now the host.\n"
    }

    _ = receive("phone")
    expect send("phone", party.rejoins["Ann"]) == farewell_with(story)
  })
}

test "a newcomer to a full room replaces the earliest to have joined of those who are cut off"
    with scenarios {
  with_server(() => {
    var party = bobs_match(12)
    story = story_in(party.finish_round("Bob"))
    for name in ["Fay", "Cat"] {
      close(name)
      expect receive("Ann") == "{name} has been cut off.\n"
    }

    party.add("Max")
    expect receive("Ann") == "Cat has left.\nMax has joined.\n"
    expect send("Max", "story") == story
    expect party.come_back("Fay").contains("Fay is back.\n")
  })
}
