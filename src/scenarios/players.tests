// What the scenario tests share. They run the real main on a simulated network and clock, so a wait
// takes no time and a race can be repeated. Each player's connection has the player's name.
import tasks
import server/scenarios { close, wait, write_bytes }

pub const names: List<Text> = [
  "Ann", "Bob", "Cat", "Dan", "Eve", "Fay", "Gus", "Hal", "Ivy", "Jon", "Kit", "Lou", "Max",
]

pub const plain_thief = "role Thief culprit unlatch"
pub const plain_vet = "role Vet honest guard"

pub const stablehand = "Stablehand (honest, no powers)"
pub const honest_win = "The match is over. No culprit is left, so the honest riders win!\n"

// Sends a line on the named connection, which stays open, and returns what has arrived.
pub fn send(connection: Str, line: Str) -> Text {
  write_bytes(connection, "{line}\n", 200ms).bytes().utf8_lossy()
}

pub fn receive(connection: Str) -> Text { write_bytes(connection, "", 200ms).bytes().utf8_lossy() }

// Sends each player's line in turn, and returns all that each has been sent by the end.
pub fn take_turns(moves: [(Text, Text)]) -> List<Text> {
  var heard = moves.map(((name, line)) => send(name, line))
  for at, (name, _) in moves { heard[at].add(receive(name)) }
  heard
}

// Has each of these players type the line, and returns all that each has been sent by the end.
pub fn all_type(players: [Text], line: Str) -> List<Text> {
  take_turns(players.map(name => (name, "{line}")))
}

// Like take_turns, but the lines race, and the test is run again for other orders of arrival.
pub fn type_at_once(moves: [(Text, Text)], then_wait: Duration = 5s) -> List<Text> {
  var heard = simulate(only: [], () => tasks.map(moves, ((name, line)) => send(name, line)))
  wait(then_wait)
  for at, (name, _) in moves { heard[at].add(receive(name)) }
  heard
}

// Closes the player's connection, and returns when that was.
pub fn cut_off(name: Str) -> MonotonicTime {
  since = Clock.monotonic()
  close(name)
  since
}

pub fn wait_until(time: MonotonicTime) { wait(time - Clock.monotonic()) }

pub fn word_after(text: Str, marker: Str) -> Text {
  rest = text.cut_text(marker).1 else panic("no \"{marker}\" in: {text}")
  rest.words().first() else panic("nothing after \"{marker}\"")
}

pub fn reports_in(text: Str) -> List<Text> {
  text.lines().filter(line => line.starts_with("Report ")).map(line => "{line}")
}

pub fn seconds_left(roll_call: Str) -> Int {
  word_after(roll_call, "Seconds left: ").trim_suffix(".").to_int() else panic("no time")
}

pub fn leaving(name: Str, role: Str) -> Text {
  "{name} has left the stables, and is out. {name}'s role was {role}.\n"
}

// The players of one room.
pub data Party {
  code: Text = "",
  players: List<Text> = [],          // They are in the order that they joined.
  rejoins: Map<Text, Text> = Map(),  // The line with which each can come back.
  roles: Map<Text, Text> = Map(),    // The role that each was last dealt.
}

// Opens a room with this many players, who have read all that they were sent.
pub fn gather(count: Int) -> Party {
  var party = Party {}
  for name in names[..count] { party.add(name) }
  for name in party.players { _ = receive(name) }
  party
}

// The first player opens the room, and the others join it.
pub fn Party.add(edit self, name: Str) {
  entrance = if @players.is_empty() { "host" } else { "join {@code}" }
  welcome = send(name, "{entrance} {name}")
  @code = word_after(welcome, "typing: join ")
  @players.push(name)
  @rejoins[name] = "rejoin {@code} {word_after(welcome, "rejoin {@code} ")}"
}

pub fn Party.come_back(self, name: Str) -> Text { send(name, @rejoins[name]) }

pub fn Party.all_but(self, absent: Str) -> List<Text> { @players.filter(name => name != absent) }

// Everyone quits and hangs up, so that the same players can gather again.
pub fn Party.break_up(self) {
  for name in @players {
    _ = send(name, "quit")
    close(name)
  }
}

// Ann types these lines, and then "start". Returns the party with the roles that were dealt.
pub fn Party.deal(self, setup: [Str] = []) -> Party {
  _ = send("Ann", setup.join("\n"))
  var roles = Map<Text, Text>()
  for name in @players {
    roles[name] = word_after(send(name, if name == "Ann" { "start" } else { "" }), "Your role: ")
  }

  Party { ..self, roles }
}

pub fn Party.holders(self, role: Str) -> List<Text> {
  @players.filter(name => @roles[name] == role)
}

pub fn Party.holder(self, role: Str) -> Text {
  [name] = @holders(role) else panic("there isn't just one {role}")
  name
}

// Everyone tries the line, which is refused for those who are out or have a plan. Returns all that
// the listener is sent.
pub fn Party.finish(self, line: Str, listener: Str = "Ann") -> Text {
  all_type(@players, line)[@players.find(listener) else panic("no {listener}")]
}

// Ends the night and the day after it. Returns all that the listener is sent at dusk.
pub fn Party.finish_round(self, sent_home: Str = "nobody", listener: Str = "Ann") -> Text {
  _ = @finish("sleep")
  @finish("vote {sent_home}", listener)
}

// Opens rooms until a deal makes Bob the Thief, among Stablehands.
pub fn bobs_match(count: Int) -> Party {
  loop {
    party = gather(count).deal([plain_thief])
    if party.holder("Thief") == "Bob" { return party }
    party.break_up()
  }
}

// Plays a night of Bob's match, in which the others sleep. Returns all that each player is sent.
pub fn Party.bob_unlatches(self, victim: Str) -> List<Text> {
  take_turns(@players.map(name => (name, if name == "Bob" { "unlatch {victim}" } else { "sleep" })))
}
