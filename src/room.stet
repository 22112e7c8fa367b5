// A room is a group of friends, with the lines that each has yet to be sent.
part room_play

import random
import ./cast { Cast, min_players }
import ./command { Command, Intent, Move, Setup }
import ./game { Game, Player }
import ./help
import ./narrator
import ./night { Plan }
import ./order { Seat, max_seats }
import ./story
import ./vote { Ballot }
import ./words { listed, refusal }

const warning_time = 15s

// Identifies one connection, and is never used for another.
pub type Session = distinct Int

type Member { name: Text, session: Session, seat: Seat? = none, outbox: Text = "" }

fn Member.tell(edit self, text: Str) { @outbox.add("{text}\n") }

// Each night and day has a warning, and then a deadline.
type Alarm { at: MonotonicTime, is_warning: Bool }

pub type Room {
  code: Text,
  members: List<Member> = [],  // They are in the order that they joined, and the first is the host.
  cast: Cast = Cast(),
  game: Game? = none,  // The latest match, which may be over.
  night_length: Duration = 2m,
  day_length: Duration = 5m,
  alarm: Alarm? = none,  // It's set while a match is on.
}

pub fn Room.new(code: Str) -> Room { Room { code } }

pub fn Room.is_empty(self) -> Bool { @members.is_empty() }

fn Room.find(self, session: Session) -> Int? {
  @members.find_where(member => member.session == session)
}

fn Room.tell(edit self, at: Int, text: Str) { @members[at].tell(text) }

fn Room.tell_everyone(edit self, text: Str) {
  for edit member in @members { member.tell(text) }
}

pub fn Room.join(edit self, name: Str, session: Session) {
  if @is_playing() { fail refusal("that room is in the middle of a match.") }
  if @members.any(member => member.name == name) { fail refusal("that name is taken.") }
  if @members.size >= max_seats { fail refusal("that room is full.") }

  @tell_everyone("{name} has joined.")
  @members.push(Member { name, session })
  @tell(@members.size - 1, "Welcome, {name}. Friends can come in by typing: join {@code} NAME")
}

pub fn Room.disconnect(edit self, session: Session) {
  at = @find(session) else return
  member = @members.remove(at)
  @tell_everyone("{member.name} has left.")
  if at == 0 and not @is_empty() { @tell_everyone("{@members[0].name} is now the host.") }
  @advance_if_ready()
}

// Carries out a member's command. If it's refused, nothing has changed.
pub fn Room.obey(edit self, session: Session, command: Command) {
  at = @find(session) else return
  match command {
    :say(text) => @say(at, text)
    :whisper(text) => @whisper(at, text)
    :who => @tell(at, "Here: {listed(@members.map(member => member.name))}.")
    :roles => @tell(at, @describe_roles())
    :story => @tell(at, @last_story())
    :powers => @tell(at, help.powers)
    :help => @tell(at, help.commands)
    :quit => @disconnect(session)
    :set_up(setup) => @set_up(at, setup)
    :play(move) => @play(at, move)
  }
}

fn Room.set_up(edit self, at: Int, setup: Setup) {
  if at != 0 {
    fail refusal("only the host, {@members[0].name}, can do that.")
  }

  if @is_playing() { fail refusal("that has to wait until the match is over.") }
  match setup {
    :start => @start()
    :define(role, count) => {
      @cast.define(role, count)
      @tell_everyone("The host has composed {count} x {role.describe()}.")
    }
    :clock(night, day) => {
      @night_length = night
      @day_length = day
      @tell_everyone(
        "A night now lasts up to {night.seconds()} seconds, and a day {day.seconds()}."
      )
    }
    :drop(role_name) => {
      @cast.remove(role_name)
      @tell_everyone("The host has dropped the {role_name}.")
    }
  }
}

fn Room.describe_roles(self) -> Text {
  if @running_game() is some(game) { return narrator.roles(game) }
  roles = @cast.filled_to(max(@members.size, min_players))
  whose = if @cast.is_composed() { "host's" } else { "house's" }
  "The {whose} roles for {roles.size} players:\n{cast.describe_all(roles)}"
}

// Returns true if the session has lines to send, or has lost its place.
pub fn Room.has_news(self, session: Session) -> Bool {
  at = @find(session) else return true
  not @members[at].outbox.is_empty()
}

// Returns none if the session has lost its place.
pub fn Room.take_outbox(edit self, session: Session) -> Text? {
  replace(edit @members[try @find(session)].outbox, "")
}
