// Handles one connection: it reads the player's lines, and sends what the room has for them.
import net
import rate_limit { Bucket, BucketLimit }
import sockets { SocketOption, Sockets }
import tasks
import server/listener
import server/rate
import ./command { Knock }
import ./help
import ./room { LostPlace }
import ./state { Place }
import ./words { Refusal }

const max_line_size = 500
const pace = BucketLimit { n: 5, per: 1s, burst: 40 }  // in lines

// New connections are free, so tries to get into a room are counted by address. The burst lets all
// the players that one address can have join, and then rejoin, at once.
const tries = rate.Rate { name: "tries", n: 5, per: 1s, burst: 500 }

// A member whose machine stops answering has to be cut off within 75 seconds. TCP probes an idle
// connection unseen, and gives up after `user_timeout` with no answer. A line that's sent meanwhile
// starts that count again, once, so it has to be under half of the 75.
const tcp_timers: List<(SocketOption, Duration)> = [
  (:keepalive_idle, 10s),
  (:keepalive_interval, 2s),
  (:user_timeout, 30s),
]

const greeting = """
  Night at the Stables: someone keeps letting the ponies out.
  Type "host NAME" to open a room, or "join ROOM NAME" to join your friends.
  "help" lists the commands.

  """

pub const options: listener.Options = listener.Options {
  idle_timeout: 10m,
  shutdown_timeout: 4s,
  files_per_connection: 0,
  limits: tasks.Limits { cpu: :per_slice(10s), memory: 16 << 20 },
}

// However the connection ends, even in a panic, its Visit is dropped, and the room is told.
unique type Visit { place: Place } cleanup state.cut_off(place)

pub fn handle_connection(edit connection: listener.Connection) {
  connection.send(greeting)
  var allowance = Bucket.full(pace, Clock.monotonic())
  visit = enter(edit connection, edit allowance) else return connection.send("Goodbye.\n")
  connection.idle_timeout = forever  // A player may only listen.
  set_tcp_timers(connection.socket)
  play(edit connection, edit allowance, visit.place)
}

fn set_tcp_timers(socket: net.Conn) {
  for (option, time) in tcp_timers {
    if Sockets.set_option(socket, option, :time(time)) is :failed(why) and why != :closed {
      Log.line("a silent player may be noticed late, since {option.name} can't be set: {why}")
    }
  }
}

// Reads lines until one gets the player into a room. Returns none if they quit.
fn enter(edit connection: listener.Connection, edit allowance: Bucket) -> Visit? {
  loop {
    line = next_line(edit connection, edit allowance)
    {
      match command.parse_entrance(line) {
        :knock(knock) => return Visit { place: admit(edit connection, edit allowance, knock) }
        :help => connection.send("{help.commands}\n")
        :quit => return none
      }
    } catch Refusal(refusal) {
      apologize(edit connection, refusal.reason)
    }
  }
}

// Returns the next line, from a client outside any room, that is neither blank nor too long.
fn next_line(edit connection: listener.Connection, edit allowance: Bucket) -> List<u8> {
  loop {
    // Only a line ends this wait, unlike the one in `play`, so each can be counted in advance.
    keep_pace(edit connection, edit allowance)
    connection.mark_idle()
    line = connection.read_line(max_line_size) catch :too_long {
      skip_long_line(edit connection)
      continue
    }

    if not line.trim().is_empty() { return line }
  }
}

fn admit(edit connection: listener.Connection, edit allowance: Bucket, knock: Knock) -> Place {
  count_try(connection.source())
  match knock {
    :host(name) => state.host(name, connection.source())
    :join(code, name) => state.join(code, name)
    :rejoin(code, key) => {
      place = rejoin(edit connection, code, key)
      use_up(edit allowance)  // Otherwise rejoining would be a way to get another burst.
      place
    }
  }
}

// A key that has lost its place since the last match is sent that match's story, and then refused.
fn rejoin(edit connection: listener.Connection, code: Str, key: Str) -> Place {
  state.rejoin(code, key) catch LostPlace(lost) {
    connection.send("{lost.epilogue}\n")
    fail words.refusal("you no longer have a place in that room.")
  }
}

fn count_try(source: u64) {
  if not rate.spend(tries, "{source}", 1) {
    fail words.refusal("your address has tried that too often. Wait a moment.")
  }
}

fn play(edit connection: listener.Connection, edit allowance: Bucket, place: Place) {
  while state.take_outbox(place) is some(text) {
    connection.send(text)
    connection.mark_idle()

    // News ends this wait too, and mustn't use up the allowance, so a line counts once it has come.
    arrived = connection.read_line_or(
      max_line_size,
      state.changes_to(place.code),
      () => state.has_news(place),
    ) catch :too_long {
      keep_pace(edit connection, edit allowance)
      skip_long_line(edit connection)
      continue
    }

    line = arrived else continue
    keep_pace(edit connection, edit allowance)
    if line.trim().is_empty() { continue }
    {
      parsed = command.parse(line)
      state.obey(place, parsed)
      if parsed is :quit { return connection.send("Goodbye.\n") }
    } catch Refusal(refusal) {
      apologize(edit connection, refusal.reason)
    }
  }

  connection.send("This connection no longer has a place in the room. Goodbye.\n")
}

// Slows a client that sends lines faster than anyone types. No line is lost.
fn keep_pace(edit connection: listener.Connection, edit allowance: Bucket) {
  while allowance.try_take(pace, Clock.monotonic()) is :wait(delay) {
    // Blank lines get no reply, so a long paste of them would hide that the connection has died.
    if Net.peek(connection.socket) is :broken { fail listener.EndReason.aborted }
    connection.flush()
    if tasks.sleep(delay) is not :woke { fail listener.EndReason.draining }
  }
}

fn use_up(edit allowance: Bucket) {
  while allowance.try_take(pace, Clock.monotonic()) is :allowed {}
}

fn apologize(edit connection: listener.Connection, reason: Str) {
  connection.send("Sorry, {reason}\n")
}

fn skip_long_line(edit connection: listener.Connection) {
  connection.skip_line()
  apologize(edit connection, "a line can have at most {max_line_size} bytes.")
}

// The listener calls this whenever a connection ends, unless handle_connection returned normally.
pub fn send_goodbye(socket: net.Conn, reason: listener.EndReason) {
  match reason {
    :full => _ = Net.write(socket, "Sorry, the server is full.\n")
    :draining => _ = Net.write(socket, "The server is shutting down. Goodbye.\n")
    :idle => _ = Net.write(socket, "You were silent for too long. Goodbye.\n")
    :too_long | :stopped(_) | :closed | :aborted => {}
  }
}
