// A room is a group of friends, with the lines that each has yet to be sent. This file has their
// coming and going, their talk and their questions.
part room_host, room_play, room_rules, room_secrets, room_story

import codec
import random
import sha256
import ./cast { Cast, min_players }
import ./command { Command, Intent, Move, Setup }
import ./game { Game, Player, has_a_move_to_make }
import ./help
import ./narrator
import ./night { Plan }
import ./order { Seat, max_seats }
import ./outbox { Outbox }
import ./story
import ./vote { Ballot }
import ./words { listed, refusal }

const max_deserted_time = 10m

// Identifies one connection, and is never used for another.
pub type Session = distinct Int

type Member {
  name: Text,
  key: Text,           // The secret that lets them rejoin.
  session: Session?,   // It's none while they are cut off, and their outbox waits for them.
  seat: Seat? = none,  // Their seat in the latest match.
  outbox: Outbox = Outbox(),

  // When the room was last told that they were cut off.
  cut_off_at: MonotonicTime = MonotonicTime.distant_future(),
}

fn Member.is_cut_off(self) -> Bool { @session is none }

fn Member.tell(edit self, text: Str) { @outbox.add_news(text) }

pub type Room {
  code: Text,
  pub readonly opener: u64,    // Stands for the address that it was opened from.
  members: List<Member> = [],  // They are in the order that they joined.
  known_host: Text?,           // Who was the host when announce_new_host last looked.
  cast: Cast = Cast(),
  game: Game? = none,  // The latest match, which may be over.
  night_length: Duration = 2m,
  day_length: Duration = 5m,
  alarm: Alarm? = none,  // It's set while a match is on.

  // When a member last left or was cut off. A room with nobody connected is deserted from then.
  last_parting: MonotonicTime = MonotonicTime.distant_past(),

  // It's of the last match that ended, and is frozen since every change copies the room.
  epilogue: Frozen<Epilogue>? = none,
}
  // Nobody shares a name, and a member's seat is the one with their name.
  claim every at, member in @members {
    every other in 0..at { @members[other].name != member.name }
  }
  claim every member in @members {
    member.seat is none or (@game is some(game) and member.sits_in(game))
  }
  claim if @game is some(game) and game.phase is not :over(_) {
    every member in @members { member.seat is not none }
  }
  // A player has quit exactly when they are no longer a member, so being cut off isn't quitting.
  claim if @game is some(game) and game.phase is not :over(_) {
    every player in game.players {
      player.has_quit == every member in @members { member.name != player.name }
    }
  }
  // What is waiting for a member stays there until it's taken. `join` has its own claim.
  claim every method except [take_outbox, join] { loses_no_news(old @members, @members) }
  // Only being cut off starts the count towards a kick, and nothing else moves it.
  claim every method except [cut_off] { keeps_time_cut_off(old @members, @members) }

// Whoever opens a room has yet to join it, but needs no telling that they are its host.
pub fn Room.new(code: Str, opener: u64, host: Str) -> Room {
  Room { code, opener, known_host: host }
}

pub fn Room.should_close(self, now: MonotonicTime) -> Bool {
  // A room never closes on someone who is connected, even if they are out.
  claim if result {
    every member in @members { member.session is none }
  }

  @members.is_empty()
    or (@members.all(member => member.is_cut_off()) and now - @last_parting >= max_deserted_time)
}

pub fn Room.is_due(self, now: MonotonicTime) -> Bool {
  @should_close(now) or (@alarm is some(alarm) and alarm.at <= now)
}

fn Room.find(self, session: Session) -> Int? {
  @members.find_where(member => member.session == session)
}

fn Room.tell(edit self, at: Int, text: Str) { @members[at].tell(text) }

fn Room.tell_everyone(edit self, text: Str) {
  claim every member in @members { member.outbox.text.ends_with(text + "\n") }

  for edit member in @members { member.tell(text) }
}

// Like tell_everyone, for what a player can cause again and again.
fn Room.mention(edit self, text: Str) {
  for edit member in @members { member.outbox.add_chatter(text) }
}

fn Room.mention_to(edit self, should_hear: fn(Player) -> Bool, text: Str) {
  claim unheard_except(old self, self, should_hear)

  game = @game else panic("there are no players to tell")
  for edit member in @members {
    if should_hear(game.players[member.own_seat()]) { member.outbox.add_chatter(text) }
  }
}

pub fn Room.join(edit self, name: Str, session: Session) {
  claim if (old self).is_playing() { fails and identical(self, old self) }
  claim loses_no_news(old @members, @members.filter(member => member.name != name))

  if @is_playing() { fail refusal("that room is in the middle of a match.") }

  // Between matches, someone who is cut off gives up their name or their place if it's wanted.
  if @members.find_where(member => member.is_cut_off() and member.name == name) is some(at) {
    @leave(at)
  }

  if @members.size == max_seats and @members.find_where(member => member.is_cut_off()) is some(at) {
    @leave(at)
  }

  if @members.any(member => member.name == name) { fail refusal("that name is taken.") }
  if @members.size >= max_seats { fail refusal("that room is full.") }

  @mention("{name} has joined.")
  var member = Member { name, key: codec.hex(Random.bytes(16)), session }
  member.tell("Welcome, {name}. Friends can come in by typing: join {@code} NAME")
  member.tell("Keep this secret, in case you're cut off in a match: rejoin {@code} {member.key}")
  @members.push(member)
  @announce_new_host()
}

// This also takes the place of a connection that the server hasn't yet found to be dead.
pub fn Room.rejoin(edit self, key: Str, session: Session) {
  // Only a member's own key gets their place.
  claim succeeds == any member in old @members { member.key == key }
  claim if fails { identical(self, old self) }
  claim @members.size == old @members.size and every at, member in @members {
    member.session == (old @members)[at].session
      or (member.key == key and member.session == session)
  }

  // Someone who is out can't signal by coming back.
  claim if (old self).is_playing()
      and every was in old @members { was.key != key or is_out(old self, was) } {
    leaves_no_trace(old self, self)
  }

  at = @members.find_where(member => sha256.constant_time_eq(member.key, key)) else {
    if @epilogue is some(last) and last.keys.any(held => sha256.constant_time_eq(held, key)) {
      fail LostPlace { epilogue: last.text }
    }

    fail refusal("that key doesn't fit.")
  }

  @members[at].session = session
  @mention_connection(at, "is back")
  if @members[at].seat is not none {
    @members[at].catch_up(@game else panic("a seat is in a match"))
  }
}

// Someone who has a seat keeps it, so that they can come back to the match or to its story.
pub fn Room.cut_off(edit self, session: Session) {
  claim if (old self).is_playing() { identical(@game, old @game) }  // Being cut off isn't quitting.

  // Someone who is out can't signal by hanging up.
  claim if (old self).is_playing()
      and every was in old @members { was.session != session or is_out(old self, was) } {
    leaves_no_trace(old self, self)
  }

  // The count towards a kick starts now for this member, and runs on for any other.
  claim every member in @members {
    not member.is_cut_off() or any was in old @members {
      was.name == member.name
        and if was.session == session {
          any Clock.monotonic() returned now { member.cut_off_at == now }
        } else {
          was.is_cut_off() and member.cut_off_at == was.cut_off_at
        }
    }
  }

  at = @find(session) else return
  if @members[at].seat is none { return @leave(at) }

  @members[at].session = none
  @last_parting = Clock.monotonic()
  @members[at].cut_off_at = @last_parting
  @mention_connection(at, "has been cut off")
}

// Someone who is out could signal by hanging up and rejoining, so those who are in aren't told.
fn Room.mention_connection(edit self, at: Int, change: Str) {
  require 0 <= at < @members.size
  claim only_adds_lines(old self, self)
  claim if (old self).is_playing() and is_out(old self, (old @members)[at]) {
    unheard_except(old self, self, player => not player.is_in)
  }

  text = "{@members[at].name} {change}."
  if @is_onlooker(@members[at]) { return @mention_to(player => not player.is_in, text) }
  @mention(text)
  @announce_new_host()
}

fn Room.leave(edit self, at: Int) { @remove(at, "{@members[at].name} has left.") }

// During a match, only a quit or a kick gets here, and they differ only in what the room hears.
fn Room.remove(edit self, at: Int, news: Str) {
  claim if not (old self).is_playing() { not @is_playing() }

  was_playing = @is_playing()
  member = @members.remove(at)
  if was_playing and edit @game is some(game) { game.quit(member.name) }
  @last_parting = Clock.monotonic()
  @mention(news)
  @announce_new_host()
  @advance_if_ready()
}

// Carries out a member's command. If it's refused, the caller has to drop this draft of the room.
pub fn Room.obey(edit self, session: Session, command: Command) {
  spec sender = (old @members).first_where(member => member.session == session)

  // Nobody else hears a question or its answer, or a plan that doesn't end the night.
  claim if command is :who | :roles | :notes | :story | :powers | :help {
    only_sender_heard(old self, self, session)
  }

  claim if command is :play(:plan(_)) and @nights() == (old self).nights() {
    only_sender_heard(old self, self, session)
  }

  // Only the culprits who are in hear a whisper.
  claim if command is :whisper(_) {
    unheard_except(old self, self, player => player.is_in and player.role.side == :culprit)
  }

  // Short of quitting, someone who is out can't touch the match or be heard by anyone who is in.
  claim if (old self).is_playing()
      and sender is some(member)
      and is_out(old self, member)
      and command is not :quit {
    leaves_no_trace(old self, self)
  }

  // During a match, nobody leaves unless they type quit or are kicked, and then they do.
  claim if (old self).is_playing() and sender is some(quitter) {
    every was in old @members {
      (any member in @members { member.name == was.name })
        == not ((command is :quit and was.name == quitter.name)
          or (is_kick_of(command, was) and succeeds))
    }
  }

  // Nobody is kicked from a match while out or connected, or until 60 seconds after being cut off.
  claim if (old self).is_playing() and sender is not none and succeeds {
    every was in old @members {
      if is_kick_of(command, was) {
        not is_out(old self, was)
          and any Clock.monotonic() returned now { has_been_cut_off_a_minute(was, now) }
      }
    }
  }

  at = @find(session) else return
  match command {
    :say(text) => @say(at, text)
    :whisper(text) => @whisper(at, text)
    :who => @tell(at, @roll_call(@members[at]))
    :roles => @tell(at, @describe_roles())
    :notes => @tell_notes(at)
    :story => @tell(at, @last_story())
    :powers => @tell(at, help.powers)
    :help => @tell(at, help.commands)
    :quit => @leave(at)
    :set_up(setup) => @set_up(at, setup)
    :play(move) => @play(at, move)
  }
}

// Those who are out can only be heard by each other, since they may know too much.
fn Room.say(edit self, at: Int, text: Str) {
  require 0 <= at < @members.size
  claim if (old self).is_playing() and is_out(old self, (old @members)[at]) {
    unheard_except(old self, self, player => not player.is_in)
  }

  name = @members[at].name
  if @is_onlooker(@members[at]) {
    return @mention_to(player => not player.is_in, "<{name}, out> {text}")
  }

  if @game?.phase == :night { fail refusal("the stables are quiet until morning.") }
  @mention("<{name}> {text}")
}

fn Room.whisper(edit self, at: Int, text: Str) {
  require 0 <= at < @members.size
  claim unheard_except(old self, self, player => player.is_in and player.role.side == :culprit)
  claim if is_out(old self, (old @members)[at]) { identical(self, old self) }

  game = @running_game() else fail refusal("no match is being played.")
  speaker = game.players[@members[at].own_seat()]
  if not speaker.is_culprit_in_play() {
    fail refusal("only culprits who are still in can whisper.")
  }

  @mention_to(Player.is_culprit_in_play, "<{speaker.name}, whispering> {text}")
}

fn Room.tell_notes(edit self, at: Int) {
  if @members[at].seat is none { fail refusal("you haven't played here yet.") }
  @members[at].tell_notes(@game else panic("a seat is in a match"))
}

// It doesn't say who has handed in a plan, since a quick answer can betray a role with no powers.
fn Room.roll_call(self, asker: Member) -> Text {
  var lines: List<Text> = ["In room {@code}:"]
  for member in @members {
    var facts = List<Text>()
    if @host() == member.name { facts.push("the host") }
    may_know_connection = @is_onlooker(asker) or not @is_onlooker(member)
    if may_know_connection and member.is_cut_off() { facts.push("cut off") }
    if @is_onlooker(member) { facts.push("out") }
    if @running_game() is some(game) and game.ballots[member.own_seat()] is some(ballot) {
      facts.push("voting for {narrator.choice(game.names(), ballot)}")
    }

    lines.push(
      if facts.is_empty() { "  {member.name}" } else { "  {member.name} is {listed(facts)}" }
    )
  }

  if @alarm is some(alarm) {
    deadline = if alarm.is_warning { alarm.at + warning_time } else { alarm.at }
    lines.push("Seconds left: {max((deadline - Clock.monotonic()).seconds(), 0)}.")
  }

  lines.join("\n")
}

fn Room.describe_roles(self) -> Text {
  if @running_game() is some(game) { return narrator.roles(game) }
  roles = @cast.filled_to(max(@next_players().size, min_players))
  whose = if @cast.is_composed() { "host's" } else { "house's" }
  "The {whose} roles for {roles.size} players:\n{cast.describe_all(roles)}"
}

// Returns true if the session has lines to send, or has lost its place.
pub fn Room.has_news(self, session: Session) -> Bool {
  at = @find(session) else return true
  not @members[at].outbox.text.is_empty()
}

// Returns none if the session has lost its place.
pub fn Room.take_outbox(edit self, session: Session) -> Text? {
  // A connection gets all that is waiting for its own member, once, and no other outbox is touched.
  claim (result is not none) == any member in old @members { member.session == session }
  claim @members.size == old @members.size and every at, member in @members {
    is_same_member((old @members)[at], member)
      and (member.session == session or member.outbox == (old @members)[at].outbox)
  }

  claim if result is some(text) {
    any at, member in @members {
      member.session == session
        and text == (old @members)[at].outbox.text
        and member.outbox.text.is_empty()
    }
  }

  @members[try @find(session)].outbox.drain()
}
