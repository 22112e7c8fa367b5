// Opening, joining and leaving a room, and what can be typed there before a match.
import tasks
import server/scenarios { close, wait, write_bytes }
import ../help
import ../main { with_server }
import ./players { gather, names, receive, send }

test "friends in a room hear each other, and another room doesn't" with scenarios {
  with_server(() => {
    _ = gather(2)
    _ = send("Zed", "host zed")
    expect send("Ann", "say Who left the gate open?") == "<Ann> Who left the gate open?\n"
    expect receive("Bob") == "<Ann> Who left the gate open?\n"
    expect receive("Zed") == ""

    expect send("Bob", "quit") == "Goodbye.\n"
    expect receive("Ann") == "Bob has left.\n"
  })
}

test "a mistake is explained, and the connection stays open" with scenarios {
  with_server(() => {
    party = gather(1)
    _ = receive("Bob")
    expect send("Bob", "join nowhere bob") == "Sorry, there is no such room.\n"
    expect send("Bob", "join {party.code} ANN") == "Sorry, that name is taken.\n"
    expect send(each("Ann", "Bob"), "x".repeat(501))
      == "Sorry, a line can have at most 500 bytes.\n"
    expect send("Ann", "") == ""
    expect send("Ann", "say hi") == "<Ann> hi\n"
    expect send("Bob", "join {party.code} bob").starts_with("Welcome, Bob.")
  })
}

test "of two who reach for the last place at once, one gets it" with scenarios {
  with_server(() => {
    party = gather(11)
    for name in names[11..] { _ = receive(name) }
    replies = simulate(only: [], () => tasks.map(names[11..], name => {
      write_bytes(name, "join {party.code} {name}\n", 5s).bytes().utf8_lossy()
    }))

    expect replies.count(reply => reply.starts_with("Welcome")) == 1
    expect replies.has("Sorry, that room is full.\n")
  })
}

test "someone who is cut off before their first match loses their place" with scenarios {
  with_server(() => {
    var party = gather(1)
    party.add("Fay")
    close("Fay")
    expect receive("Ann") == "Fay has joined.\nFay has left.\n"
    expect party.come_back("Fay").ends_with("Sorry, that key doesn't fit.\n")
  })
}

test "a room closes when its last member goes" with scenarios {
  with_server(() => {
    party = gather(1)
    close("Ann")
    _ = receive("Bob")
    expect send("Bob", "join {party.code} bob") == "Sorry, there is no such room.\n"
  })
}

test "a deserted room is kept for ten minutes" with scenarios {
  with_server(() => {
    party = gather(6).deal()
    for name in party.players { close(name) }
    minutes = each(9, 11)
    wait(1m * minutes)
    expect party.come_back("Fay")
      .contains(if minutes == 9 { "Fay is back." } else { "no such room" })
  })
}

test "help is there before and after joining, and the powers are explained" with scenarios {
  with_server(() => {
    expect send("Zed", "help").ends_with("{help.commands}\n")
    _ = gather(1)
    expect send("Ann", "help\npowers") == "{help.commands}\n{help.powers}\n"
  })
}

test "before any match there is nothing to play and no story, and nobody else hears that"
    with scenarios {
  with_server(() => {
    party = gather(7)
    for line in ["sleep", "vote Cat", "whisper hi"] {
      expect send("Bob", line) == "Sorry, no match is being played.\n"
    }

    expect send("Bob", "story") == "Sorry, no match has been played here yet.\n"
    expect party.players.all(name => receive(name) == "")
  })
}
