// The helpers here are shared with the tests of the room's other parts.
import tasks
import ./cast { Role, Side }
import ./game { Day, Phase }
import ./limits { Limits, unlimited }
import ./night { Errand, Power }
import ./words { Refusal }

const names: List<Text> = ["Ann", "Bob", "Cat", "Dan", "Eve", "Fay", "Gus"]

// A player, by their place in `names`. That is their session and their seat too.
type Who = Int where 0 <= it < 7

const ann: Who = 0
const bob: Who = 1
const cat: Who = 2
const dan: Who = 3
const eve: Who = 4
const fay: Who = 5
const gus: Who = 6

const everyone: List<Who> = [ann, bob, cat, dan, eve, fay, gus]

// Nobody's place in the order of joining is their seat.
const jumbled: List<Who> = [dan, ann, gus, bob, fay, cat, eve]

const mixed_roles: List<Role> = [
  Role { name: "Thief", side: :culprit, powers: [:unlatch, :swap] },
  Role { name: "Mole", side: :culprit, powers: [:distract, :follow] },
  Role { name: "Vet", side: :honest, powers: [:guard, :watch] },
  Role { name: "Inspector", side: :honest, powers: [:search] },
  Role { name: "Joker", side: :honest, powers: [:swap, :distract] },
  Role { name: "Tracker", side: :honest, powers: [:follow] },
  Role { name: "Rider", side: :honest },
]

// Gives everyone every power.
fn all_powerful(culprits: [Who]) -> List<Role> {
  List.filled_by(names.size, who => Role {
    name: if culprits.has(who) { "Thief" } else { "Rider" },
    side: if culprits.has(who) { :culprit } else { :honest },
    powers: copy Power.all,
  })
}

type Step =
  | visit(Who, Errand, Who)
  | swap(Who, Who, Who)
  | vote(Who, Who)
  | all_vote(Who)
  | talk(Who)
  | look_around(Who)
  | read_notes(Who)
  | cut_off(Who)
  | come_back(Who)
  | quit(Who)
  | kick(Who, Who)
  | wait_a_minute
  | run_out_of_time

fn Step.intent(self) -> Intent {
  match self {
    :visit(_, errand, sign) => :visit(errand, names[sign])
    :swap(_, first, second) => :swap(names[first], names[second])
    else => panic("that step isn't a plan")
  }
}

fn room_with(joining: [Who]) -> Room {
  var room = Room("code", 0, host: names[joining[0]])
  for who in joining { room.join(names[who], Session(who)) }
  room
}

fn Room.latest_game(self) -> read Game { @game else panic("no match") }

// Lets the time run out on every night and day that's left.
fn Room.play_to_the_end(edit self) {
  while @is_playing() { @tick(Clock.monotonic() + 2h) }
}

// Returns none if the start is refused.
fn Room.after_start(self, session: Session) -> Room? {
  var draft = copy self
  draft.obey(session, :set_up(:start)) catch _ { return none }
  draft
}

// A match, with all that each player has been sent.
type Scene { room: Room, heard: List<Text> }

fn Scene.new(joining: [Who], roles: [Role]) -> Scene {
  var room = room_with(joining)
  for edit member in room.members { _ = member.outbox.drain() }
  room.begin(Game(room.members.map(member => member.name), roles))

  var scene = Scene { room, heard: List.filled(names.size, "") }
  scene.deliver()
  scene
}

fn Scene.deliver(edit self) {
  for who in everyone { @heard[who].add(@room.take_outbox(Session(who)) else "") }
}

fn Scene.is_in(self, who: Who) -> Bool { @room.latest_game().players[who].is_in }

fn Scene.send(edit self, who: Who, command: Command) {
  @room.obey(Session(who), command) catch refused { @heard[who].add("{refused.reason}\n") }
}

fn Scene.take_step(edit self, step: Step) {
  match step {
    :visit(who, _, _) | :swap(who, _, _) => @send(who, :play(:plan(step.intent())))
    :vote(who, chosen) => @send(who, :play(:vote(names[chosen])))
    :all_vote(chosen) => {
      for who in everyone { @send(who, :play(:vote(names[chosen]))) }
    }
    :talk(who) => {
      @send(who, :say("hello"))
      @send(who, :whisper("psst"))
    }
    :look_around(who) => {
      for command in [Command.who, :roles, :story] { @send(who, command) }
    }
    :read_notes(who) => @send(who, :notes)
    :cut_off(who) => @room.cut_off(Session(who))
    :come_back(who) => {
      member = @room.members.first_where(member => member.name == names[who]) else return
      @room.rejoin(member.key, Session(who))
    }
    :quit(who) => @send(who, :quit)
    :kick(who, target) => @send(who, :set_up(:kick(names[target])))
    :wait_a_minute => _ = tasks.sleep(1m)
    :run_out_of_time => {
      for _ in 0..2 { @room.tick(Clock.monotonic() + 2h) }
    }
  }

  @deliver()
}

// Returns just what the step causes each player to be sent.
fn Scene.replies_to(edit self, step: Step) -> List<Text> {
  @heard = List.filled(names.size, "")
  @take_step(step)
  @heard
}

fn Scene.play_to_the_end(edit self) {
  @room.play_to_the_end()
  @deliver()
}

fn anyone(edit rng: random.Rng) -> Who { rng.below(names.size) }

fn any_plan(who: Who, powers: [Power], edit rng: random.Rng) -> Step {
  power = rng.choice(powers) else Power.watch
  first = anyone(edit rng)
  if power == :swap { :swap(who, first, anyone(edit rng)) } else { :visit(who, power, first) }
}

fn any_step(who: Who, edit rng: random.Rng) -> Step {
  match rng.below(46) {
    0..=7 => any_plan(who, Power.all, edit rng)
    8..=13 => :vote(who, anyone(edit rng))
    14 => :all_vote(who)
    15..=19 => :talk(who)
    20..=24 => :look_around(who)
    25..=29 => :read_notes(who)
    30..=31 => :cut_off(who)
    32..=35 => :come_back(who)
    36 => :quit(who)
    37..=40 => :kick([ann, bob][rng.below(2)], who)
    41..=42 => :wait_a_minute
    else => :run_out_of_time
  }
}

// Small numbers are likelier to matter in a match, so the larger ones are rare.
fn any_limits(edit rng: random.Rng) -> Limits {
  spread = if rng.below(8) == 0 { 8 } else { 2 }
  Limits {
    from: if rng.below(3) == 0 { 2 + rng.below(spread) } else { none },
    uses: if rng.below(2) == 0 { 1 + rng.below(spread + 1) } else { none },
    rests: rng.below(3) == 0,
    roams: rng.below(2) == 0,
  }
}

fn with_any_limits(roles: [Role], edit rng: random.Rng) -> List<Role> {
  var limited = copy roles
  for edit role in limited {
    for power in role.powers { role.limits.push((power, any_limits(edit rng))) }
  }

  limited
}

// Takes a step in a room that plays match after match, with players who come and go in between.
// Returns just what that causes each player to be sent.
fn Scene.wander(edit self, edit rng: random.Rng) -> List<Text> {
  who = anyone(edit rng)
  if rng.below(12) == 0 { return @replies_to(:cut_off(who)) }
  if @room.is_playing() or rng.below(3) == 0 { return @replies_to(any_step(who, edit rng)) }

  if @room.find(Session(who)) is none {
    @room.join(names[who], Session(who))
  } else if @room.after_start(Session(who)) is some(started) {
    @room = started
  }

  everyone.map(other => @room.take_outbox(Session(other)) else "")
}

test "after a match, a newcomer only takes the name or the place of someone who is cut off" {
  var scene = Scene(everyone, all_powerful([ann]))
  scene.play_to_the_end()
  expect scene.room.join("Bob", Session(99)) fails Refusal { reason: "that name is taken." }

  scene.take_step(:cut_off(bob))
  for at, name in ["Hal", "Ivy", "Jon", "Kit", "Lou"] { scene.room.join(name, Session(7 + at)) }
  expect scene.room.members.any(member => member.name == "Bob")
  scene.room.join("Max", Session(12))
  expect not scene.room.members.any(member => member.name == "Bob")
  expect scene.room.join("Ned", Session(13)) fails Refusal { reason: "that room is full." }
}

test "someone who takes over a name doesn't get its notes" {
  var scene = Scene(everyone, all_powerful([ann]))
  scene.play_to_the_end()
  scene.take_step(:cut_off(bob))
  scene.room.join("Bob", Session(99))
  expect scene.room.obey(Session(99), :notes) fails Refusal {
    reason: "you haven't played here yet.",
  }
}

test "neither a key nor a deal can be guessed from an earlier room" {
  var keys = Set<Text>(), deals = Set<List<Role>>()
  for _ in 0..20 {
    var room = room_with(everyone)
    room.obey(Session(ann), :set_up(:start))
    for member in room.members { keys.add(member.key) }
    deals.add(room.latest_game().players.map(player => player.role))
  }

  expect keys.size == 140 and keys.all(key => key.size == 32)
  expect deals.size >= 15
}
