// Plays the built server over real sockets, with as many full rooms as one address may open. Each
// night is the largest tangle that there is: all twelve distract each other in a circle. After
// the first round, everyone rejoins at once, as they would if their shared network had failed.
import exec
import net
import settings
import unix

const room_count = 20

const names: List<Text> = [
  "Ann", "Bob", "Cat", "Dan", "Eve", "Fay", "Gus", "Hal", "Ivy", "Jon", "Kit", "Lou",
]

type Client { socket: net.Conn, unread: Text = "", rejoin_line: Text = "" }

fn Client.send(self, line: Str) { @socket.add("{line}\n".bytes) }

// Returns what comes before the marker.
fn Client.read_past(edit self, marker: Str) -> Text {
  while not @unread.contains(marker) {
    @unread.add((@socket.next() else panic("closed before \"{marker}\"")).utf8_lossy())
  }

  (before, after) = @unread.cut_text(marker)
  skipped: Text = before
  @unread = copy (after else "")
  skipped
}

fn open_room(port: net.Port) -> List<Client> {
  var clients = List<Client>(), entrance = "host"
  for name in names {
    var client = Client { socket: net.connect("127.0.0.1", port) }
    client.send("{entrance} {name}")
    _ = client.read_past("by typing: ")
    entrance = client.read_past(" NAME")
    _ = client.read_past("in a match: ")
    client.rejoin_line = client.read_past("\n")
    clients.push(client)
  }

  clients[0].send("role thief 5 culprit unlatch distract\nrole gossip 7 honest distract\nstart")
  for edit client in clients { _ = client.read_past("Night 1,") }
  clients
}

fn play_round(edit clients: List<Client>, number: Int) {
  for seat, client in clients { client.send("distract {names[(seat + 1) % names.size]}") }
  for edit client in clients {
    morning = client.read_past("Day {number},")
    if morning.count("Report ") != 1 or not morning.contains("tangled") { panic("wrong report") }
  }

  for client in clients { client.send("say {"x".repeat(496)}\nvote nobody") }
  for edit client in clients { _ = client.read_past("Nobody is sent home.") }
}

fn Client.rejoin(edit self, port: net.Port) {
  self = Client { socket: net.connect("127.0.0.1", port), rejoin_line: @rejoin_line }
  @send(@rejoin_line)
  if not @read_past("Night 2,").contains("Report 1: Your plan got tangled") { panic("wrong notes") }
}

fn main() {
  program = Env.get("PROGRAM") else panic("PROGRAM isn't set")
  port = settings.port("PORT") else panic("PORT isn't set")
  command = exec.any_program(program, ["--listen", "127.0.0.1:{port}"])
  :started(server) = exec.start(command, exec.Start { output: :pipe, error: :inherit })
    else panic("the server didn't start")
  if Exec.stream(server, :output)?.next() is none { panic("the server didn't start") }

  var rooms = List<List<Client>>()
  for _ in 0..room_count { rooms.push(open_room(port)) }
  for edit clients in rooms { play_round(edit clients, 1) }
  for edit clients in rooms {
    for edit client in clients { client.rejoin(port) }
  }

  for number in 2..=3 {
    for edit clients in rooms { play_round(edit clients, number) }
  }

  for edit clients in rooms {
    for edit client in clients {
      story = client.read_past("to play again.")
      if story.count("in a circle, and failed") != 3 or story.count("could block") != 36 {
        panic("wrong story")
      }
    }
  }

  // On Windows, :term is a kill.
  stopped = exec.stop(server, :term, 10s)
  if stopped is not :exited(0) and Process.system() is not :windows {
    panic("the server didn't stop cleanly")
  }
}
