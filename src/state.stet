// The rooms, which all connections share. A change runs on a draft, so if it's refused or panics,
// the state stays as it was and the other connections carry on.
import clock { random_id }
import shared_state { SharedState, Table, Tx, Visitor }
import tasks
import server/config
import ./command { Command }
import ./room { Room, Session }
import ./words { refusal }

const max_rooms = 1000
const max_rooms_per_address = 20
const code_letters = "bcdfghjkmnpqrstvwxz"  // With no vowels, a code never spells a word.
const code_size = 6
const room_changed = tasks.Notify.new()

pub shared port Shared = SharedState<State>

pub type State { rooms: Table<Text, Room> = Table(), session_count: Int = 0 }

// Where a connection's player is.
pub data Place { code: Text, session: Session }

fn State.visit_tables(edit self, edit visitor: Visitor) { @rooms.visit(edit visitor) }

pub fn new() -> SharedState<State> { shared_state.new(State {}, State.visit_tables) }

// The connections in a room wait on this for lines to send.
pub fn changes_to(code: Str) -> tasks.Notify { room_changed.derive_from_text(code) }

fn State.unused_code(self) -> Text {
  loop {
    var code = ""
    for _ in 0..code_size {
      code.push_char(Char(code_letters[random_id(code_letters.size)]))
    }

    if not @rooms.has(code) { return code }
  }
}

fn State.admit<E>(
  edit self,
  edit tx: Tx,
  code: Str,
  enter: fn(edit Room, Session) fails E,
) -> Place {
  @session_count += 1
  session = Session(@session_count)
  edit room = @rooms.get_to_edit(code) else fail refusal("there is no such room.")
  enter(edit room, session)
  tx.wake_all(changes_to(code))
  Place { code, session }
}

pub fn host(name: Str, opener: u64) -> Place {
  has_memory = config.has_memory_for_growth()
  shared_state.change(Shared, (state, tx) => {
    if state.rooms.size() >= max_rooms or not has_memory {
      fail refusal("the server has no space for another room.")
    }

    if state.rooms.count((_, room) => room.opener == opener) >= max_rooms_per_address {
      fail refusal("your address has too many rooms open.")
    }

    code = state.unused_code()
    state.rooms.put(code, Room(code, opener, host: name))
    state.admit(edit tx, code, (room, session) => room.join(name, session))
  })
}

pub fn join(code: Str, name: Str) -> Place {
  shared_state.change(
    Shared,
    (state, tx) => state.admit(edit tx, code, (room, session) => room.join(name, session)),
  )
}

pub fn rejoin(code: Str, key: Str) -> Place {
  shared_state.change(
    Shared,
    (state, tx) => state.admit(edit tx, code, (room, session) => room.rejoin(key, session)),
  )
}

// Changes a room if it's still open, and closes it if everyone has gone.
fn change_room<E>(code: Str, change: fn(edit Room) fails E) {
  shared_state.change(Shared, (state, tx) => {
    edit room = state.rooms.get_to_edit(code) else return
    change(edit room)
    if room.should_close(Clock.monotonic()) { state.rooms.remove(code) }
    tx.wake_all(changes_to(code))
  })
}

pub fn obey(place: Place, command: Command) {
  change_room(place.code, room => room.obey(place.session, command))
}

pub fn cut_off(place: Place) { change_room(place.code, room => room.cut_off(place.session)) }

// Ends the nights and days that have run out of time. A panic closes only the room that it's in.
pub fn keep_time() {
  while tasks.sleep(1s) is :woke {
    now = Clock.monotonic()
    due = shared_state.read(Shared, state => state.rooms.keys_where((_, room) => room.is_due(now)))
    for code in due {
      tasks.isolated(() => change_room(code, room => room.tick(now))) catch why {
        Log.line("closing a room whose clock failed: {why}")
        close_room(code)
      }
    }
  }
}

fn close_room(code: Str) {
  shared_state.change(Shared, (state, tx) => {
    state.rooms.remove(code)
    tx.wake_all(changes_to(code))
  })
}

pub fn has_news(place: Place) -> Bool {
  shared_state.read(Shared, state => state.rooms.get(place.code)?.has_news(place.session) else true)
}

// Returns none if the connection has lost its place.
pub fn take_outbox(place: Place) -> Text? {
  shared_state.change(Shared, (state, _) => {
    edit room = try state.rooms.get_to_edit(place.code)
    room.take_outbox(place.session)
  })
}
