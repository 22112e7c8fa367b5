// These tests run the real main on a simulated network and clock, so a wait takes no time and a
// race can be repeated. Each player's connection has the player's name.
import tasks
import server/scenarios { checkpoint, close, send_sigterm, write_bytes }

const names: List<Text> = [
  "Ann", "Bob", "Cat", "Dan", "Eve", "Fay", "Gus", "Hal", "Ivy", "Jon", "Kit", "Lou", "Max",
]

fn with_server(scenario: fn()) {
  scenarios.run(main, settings: ["--listen", "127.0.0.1:8090"], scenario)
}

// Sends a line on the named connection, which stays open, and returns what has arrived.
fn send(connection: Str, line: Str) -> Text {
  write_bytes(connection, "{line}\n", 200ms).bytes().utf8_lossy()
}

fn receive(connection: Str) -> Text { write_bytes(connection, "", 200ms).bytes().utf8_lossy() }

fn word_after(text: Str, marker: Str) -> Text {
  rest = text.cut_text(marker).1 else panic("no \"{marker}\" in: {text}")
  rest.words().first() else panic("nothing after \"{marker}\"")
}

// Opens a room with this many players, who have read all that they were sent. Returns its code.
fn gather(count: Int) -> Text {
  code = word_after(send("Ann", "host ann"), "typing: join ")
  for name in names[1..count] { _ = send(name, "join {code} {name}") }
  for name in names[..count] { _ = receive(name) }
  code
}

test "friends in a room hear each other, and another room doesn't" with scenarios {
  with_server(() => {
    _ = gather(2)
    _ = send("Zed", "host zed")
    expect send("Ann", "say Who left the gate open?") == "<Ann> Who left the gate open?\n"
    expect receive("Bob") == "<Ann> Who left the gate open?\n"
    expect receive("Zed") == ""

    expect send("Bob", "quit") == "Goodbye.\n"
    expect receive("Ann") == "Bob has left.\n"
  })
}

test "a mistake is explained, and the connection stays open" with scenarios {
  with_server(() => {
    code = gather(1)
    _ = receive("Bob")
    expect send("Bob", "join nowhere bob") == "Sorry, there is no such room.\n"
    expect send("Bob", "join {code} ANN") == "Sorry, that name is taken.\n"
    expect send(each("Ann", "Bob"), "x".repeat(501))
      == "Sorry, a line can have at most 500 bytes.\n"
    expect send("Ann", "") == ""
    expect send("Ann", "say hi") == "<Ann> hi\n"
    expect send("Bob", "join {code} bob").starts_with("Welcome, Bob.")
  })
}

test "of two who reach for the last place at once, one gets it" with scenarios {
  with_server(() => {
    code = gather(11)
    for name in names[11..] { _ = receive(name) }
    replies = simulate(only: [], () => tasks.map(names[11..], name => {
      write_bytes(name, "join {code} {name}\n", 5s).bytes().utf8_lossy()
    }))

    expect replies.count(reply => reply.starts_with("Welcome")) == 1
    expect replies.has("Sorry, that room is full.\n")
  })
}

test "a room closes when its last member goes" with scenarios {
  with_server(() => {
    code = gather(1)
    close("Ann")
    _ = receive("Bob")
    expect send("Bob", "join {code} bob") == "Sorry, there is no such room.\n"
  })
}

test "a shutdown says goodbye, and doesn't wait for an idle player" with scenarios {
  with_server(() => {
    _ = gather(1)
    since = checkpoint()
    send_sigterm()
    expect receive("Ann") == "The server is shutting down. Goodbye.\n"
    expect since.exit_codes() == [0]
  })
}

test "only the host composes roles, and the next to have joined takes over" with scenarios {
  with_server(() => {
    _ = gather(3)
    expect send("Bob", "roles").starts_with("The house's roles for 6 players:\n  1 x Chatterbox")
    expect send("Bob", "role thief culprit unlatch") == "Sorry, only the host, Ann, can do that.\n"
    _ = send("Ann", "role thief 2 culprit unlatch swap\nrole dog honest guard\ndrop dog\nquit")
    expect send("Cat", "roles") == """
      The host has composed 2 x Thief (culprit, unlatch and swap).
      The host has composed 1 x Dog (honest, guard).
      The host has dropped the Dog.
      Ann has left.
      Bob is now the host.
      The host's roles for 6 players:
        4 x Stablehand (honest, no powers)
        2 x Thief (culprit, unlatch and swap)

      """
    expect send("Bob", "drop thief").ends_with("The host has dropped the Thief.\n")
  })
}
