import tasks
import ./words { Refusal }

fn Scene.rightful_host(self) -> Text? {
  var candidates = @room.members.filter(member => member.session is not none)
  if @room.running_game() is some(game) {
    candidates.retain(member => game.seats_in_play().has(member.own_seat()))
  }

  candidates.first()?.name
}

test "whoever comes, goes or goes out, the right player is the host, and each change is told once" (
  seed: Int,
) {
  var rng = random.new(seed), scene = Scene(jumbled, all_powerful([ann, dan]))
  for _ in 0..300 {
    before = scene.rightful_host()
    listeners = everyone.filter(who => scene.room.find(Session(who)) is not none)
    replies = scene.wander(edit rng)
    after = scene.rightful_host()
    expected: List<Text> = if after is some(host) and host != before { [host] } else { [] }

    for who in listeners.filter(who => scene.room.find(Session(who)) is not none) {
      var told =
        replies[who].lines().filter_map(line => "{try line.strip_suffix(" is now the host.")}")

      // If the host's own quit ends a night or a day, that can change the host a second time.
      has_quit = replies[who].starts_with("{before else ""} has left.")
      if has_quit and replies[who].contains("\n\n") and told.first() != after { _ = told.remove(0) }
      expect told == expected
    }

    asker = everyone.first_where(who => scene.room.find(Session(who)) is not none) else continue
    roll_call = scene.replies_to(:look_around(asker))[asker]
    for name in names {
      expect roll_call.contains("{name} is the host") == (name == after)
    }
  }
}

test "a host who comes back is the host again" {
  var scene = Scene(everyone, all_powerful([ann]))
  expect scene.replies_to(:cut_off(ann))[cat] == "Ann has been cut off.\nBob is now the host.\n"
  expect scene.replies_to(:come_back(ann))[cat] == "Ann is back.\nAnn is now the host.\n"
}

test "a newcomer to a room whose members are all cut off is announced as the host" {
  var scene = Scene(everyone, all_powerful([ann]))
  scene.play_to_the_end()
  for who in everyone { scene.take_step(:cut_off(who)) }
  scene.room.join("Hal", Session(7))
  expect scene.room.take_outbox(Session(7))?.count("Hal is now the host.\n") == 1
}

test "during a match the roles are those that were dealt, and the host's setup has to wait" {
  var scene = Scene(everyone, all_powerful([ann]))
  expect scene.replies_to(:look_around(bob))[bob].contains("The roles in this match:\n  6 x Rider")

  setup = each(Setup.start, :clock(30s, 30s), :drop("Thief"), :define(mixed_roles[0], 1))
  expect scene.room.obey(Session(ann), :set_up(setup)) fails Refusal {
    reason: "that has to wait until the match is over.",
  }
}

test "a member who has stopped reading is dropped at the next start" {
  var room = room_with(everyone)
  room.tell(gus, "x".repeat(max_backlog_size))
  room.obey(Session(ann), :set_up(:start))
  expect room.game?.names() == names[..6]
}

// A member who is `nearly_swamped` has as much waiting as they can without losing their place.
type Standing = connected | cut_off | nearly_swamped | swamped

test "whoever is cut off or behind, the roles that are shown are those that a start deals" (
  standings: [Standing; 6],
  is_composed: Bool,
) {
  var room = Room("code", 0, host: "Ann")
  for at, name in names + ["Hal", "Ivy", "Jon", "Kit", "Lou"] { room.join(name, Session(at)) }
  if is_composed { room.obey(Session(ann), :set_up(:define(mixed_roles[0], 2))) }
  room.obey(Session(ann), :set_up(:start))
  room.play_to_the_end()
  for edit member in room.members { _ = member.outbox.drain() }

  for at in 6..12 {
    if standings[at - 6] is :cut_off { room.cut_off(Session(at)) }
  }

  for at in 6..12 {
    space = max_backlog_size - room.members[at].outbox.text.size
    if standings[at - 6] is :nearly_swamped { room.tell(at, "x".repeat(space - 1)) }
    if standings[at - 6] is :swamped { room.tell(at, "x".repeat(space)) }
  }

  room.obey(Session(ann), :roles)
  shown = room.take_outbox(Session(ann)) else panic("no place")
  room.obey(Session(ann), :set_up(:start))
  dealt = room.latest_game().players.map(player => player.role)
  expect shown.ends_with(" roles for {dealt.size} players:\n{cast.describe_all(dealt)}\n")
}

test "the roles are for at least six, however many are cut off" {
  var scene = Scene(everyone, all_powerful([ann]))
  scene.play_to_the_end()
  for who in each(bob..=gus)..=gus { scene.take_step(:cut_off(who)) }
  expect scene.replies_to(:look_around(ann))[ann].contains("The house's roles for 6 players:")
}

test "between matches, a kick needs no wait and is told as a departure" {
  var scene = Scene(everyone, all_powerful([ann]))
  scene.play_to_the_end()
  if each(false, true) { scene.take_step(:cut_off(gus)) }
  scene.room.obey(Session(ann), :set_up(:kick("Gus")))
  expect scene.room.take_outbox(Session(bob)) == "Gus has left.\n"
}

test "a player who is out can't be kicked, and nobody goes out twice" {
  var scene = Scene(everyone, all_powerful([dan]))
  scene.take_step(:visit(dan, :unlatch, fay))
  for step in [Step.run_out_of_time, :all_vote(gus), :cut_off(gus), :wait_a_minute] {
    scene.take_step(step)
  }

  expect scene.replies_to(:kick(ann, gus)) == ["Gus is already out.\n", "", "", "", "", "", ""]
  expect not scene.replies_to(:run_out_of_time)[bob].contains("Gus")
}

// Returns none if the kick should be accepted.
fn Scene.kick_refusal(
  self,
  sender: Who,
  host: Who?,
  who: Who,
  is_present: Bool,
  cut_off_ms: Int?,
) -> Text? {
  chief = host else return "there is no host until someone who is in comes back."
  if sender != chief { return "only the host, {names[chief]}, can do that." }
  if not is_present { return "nobody here is called {names[who]}." }
  if not @is_in(who) { return "{names[who]} is already out." }
  ms = cut_off_ms else return "{names[who]} is connected, so can't be kicked from a match."
  seconds = 60 - ms / 1000
  if seconds == 1 {
    return "it's too soon to kick {names[who]}: 1 second remains."
  }

  if seconds > 1 {
    return "it's too soon to kick {names[who]}: {seconds} seconds remain."
  }

  none
}

// Kicks the player, and checks that against a twin room in which they come back and quit.
fn Scene.kick_like_a_quit(edit self, host: Who, who: Who) {
  var twin = copy self
  twin.take_step(:come_back(who))
  expected = twin.replies_to(:quit(who)).map(heard => {
    heard
      .replace("{names[host]} is now the host.\n", "")
      .replace("{names[who]} has left.", "{names[host]} has kicked {names[who]}, who was cut off.")
  })

  expect @replies_to(:kick(host, who)) == expected
  expect @room.game == twin.room.game and @room.alarm == twin.room.alarm
  expect @room.members.map(member => member.key) == twin.room.members.map(member => member.key)
}

// Players are often cut off and kicked, and the waits often add up to just about 60 seconds. Who is
// cut off, and for how long, is kept here apart from the room. Returns how many kicks were
// accepted.
fn play_with_kicks(seed: Int) -> Int {
  var rng = random.new(seed), scene = Scene(jumbled, all_powerful([ann, dan]))
  var present = jumbled, cut_off_ms = Map<Who, Int>(), kicks = 0
  while scene.room.is_playing() {
    connected = present.filter(who => not cut_off_ms.has(who))
    if connected.is_empty() { return kicks }
    host = connected.first_where(who => scene.is_in(who))
    who = anyone(edit rng)
    step: Step = match rng.below(10) {
      0 => :cut_off(who)
      1..=2 => {
        ms = rng.choice([1, 999, 30_000, 59_000, 59_999, 60_000]) else panic("no waits")
        _ = tasks.sleep(1ms * ms)
        for gone in cut_off_ms.keys() { cut_off_ms[gone] += ms }
        continue
      }
      3..=5 => :kick(host else connected[0], who)
      else => any_step(who, edit rng)
    }

    match step {
      :wait_a_minute => continue
      :cut_off(_) => _ = cut_off_ms.get_or_insert(who, 0)
      :come_back(_) => _ = cut_off_ms.swap_remove(who)
      :quit(_) if not cut_off_ms.has(who) => present.retain(other => other != who)
      :kick(sender, _) if present.has(sender) and not cut_off_ms.has(sender) => {
        if scene.kick_refusal(sender, host, who, present.has(who), cut_off_ms.get(who))
            is some(reason) {
          before = copy scene.room
          expect scene.replies_to(step)
            == everyone.map(other => if other == sender { "{reason}\n" } else { "" })
          expect scene.room == before
        } else {
          scene.kick_like_a_quit(sender, who)
          present.retain(other => other != who)
          kicks += 1
        }

        continue
      }
      else => {}
    }

    scene.take_step(step)
  }

  kicks
}

test "a kick is accepted just when the rules say, and then goes as a quit would" (seed: Int) {
  _ = play_with_kicks(seed)
}

test "matches with kicks often have one that's accepted" {
  expect List.filled_by(50, seed => play_with_kicks(seed)).count(kicks => kicks > 0) >= 25
}
