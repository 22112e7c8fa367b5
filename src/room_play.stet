// A room while a match is on: it passes the players' moves to the game, keeps the clock and tells
// everyone the news.
part of room

const warning_time = 15s

// Each night and day has a warning, and then a deadline.
type Alarm { at: MonotonicTime, is_warning: Bool }

fn Room.running_game(self) -> read Game? {
  game = try @game
  if game.phase is :over(_) { none } else { game }
}

fn Room.is_playing(self) -> Bool { @running_game() is not none }

// Returns true if the member is out of a match that is still on.
fn Room.is_onlooker(self, member: Member) -> Bool {
  @running_game() is some(game) and not game.players[member.own_seat()].is_in
}

// Nobody can join during a match, so every member has a seat in it.
fn Member.own_seat(self) -> Seat { @seat else panic("a member has no seat in the match") }

fn Room.begin(edit self, take game: Game) {
  proved require game.phase is :night
  proved require every member in @members {
    any player in game.players { player.name == member.name }
  }

  proved require every player in game.players {
    not player.has_quit and any member in @members { member.name == player.name }
  }

  for edit member in @members {
    member.seat = game.seat_of(member.name)
    member.tell(narrator.opening(game))
    member.tell_role(game)
  }

  @game = game
  @announce_phase()
}

fn Room.play(edit self, at: Int, move: Move) {
  require 0 <= at < @members.size
  claim if is_out(old self, (old @members)[at]) { fails and identical(self, old self) }
  claim if move is :plan(_) and @nights() == (old self).nights() {
    @members.size == old @members.size
      and every other, was in old @members { other == at or @members[other].outbox == was.outbox }
  }

  if not @is_playing() { fail refusal("no match is being played.") }
  edit game = @game else panic("a match is being played")
  seat = @members[at].own_seat()
  match move {
    :plan(intent) => {
      game.refuse_second_plan(seat)  // This comes first, so that it's said even of a wrong name.
      plan = plan_of(game, intent)
      game.hand_in(seat, plan)
      @tell(at, "Your plan is to {plan.describe(game.names())}.")
    }
    :vote(name) => {
      ballot: Ballot = if name is some(chosen) { :against(game.target(chosen)) } else { :nobody }
      game.vote(seat, ballot)
      @mention("{@members[at].name} votes for {narrator.choice(game.names(), ballot)}.")
    }
  }

  @advance_if_ready()
}

fn plan_of(game: Game, intent: Intent) -> Plan {
  match intent {
    :sleep => :sleep
    :swap(first, second) => :swap(game.target(first), game.target(second))
    :visit(errand, name) => :visit(errand, game.target(name))
  }
}

// Those who are cut off are waited for until the deadline, but those who have quit aren't.
fn Room.advance_if_ready(edit self) {
  claim if not (old self).is_playing() { identical(self, old self) }
  claim if old @game?.phase == :night and @nights() == (old self).nights() {
    identical(self, old self)
  }

  // Those who type fast can't cut short anyone else's turn, and nobody waits for nothing.
  claim if (old self).has_someone_to_wait_for() { identical(self, old self) }
  claim if @is_playing() { @has_someone_to_wait_for() }

  while @running_game() is some(game)
      and not @members.any(member => game.awaits(member.own_seat())) {
    // A night that has ended stays counted. Without this the proof is slow.
    invariant identical(self, old self)
      or ((old self).is_playing()
        and (old @game?.phase != :night or @nights() > (old self).nights()))

    @advance()
  }
}

fn Room.advance(edit self) {
  require @is_playing()
  claim has_no_empty_seat(self)  // No night or day begins with a player in it who has quit.
  claim @nights() == (old self).nights() + if old @game?.phase == :night { 1 } else { 0 }
  claim has_told_any_story(self)

  edit game = @game else panic("there is no match to advance")
  match game.phase {
    :night => @end_night()
    :day => {
      day = game.end_day()
      @tell_everyone("\n{narrator.dusk(game, day)}")
    }
    :over(_) => panic("the match is already over")
  }

  @announce_new_host()
  if @is_playing() { @announce_phase() } else { @end_match() }
}

fn Room.end_night(edit self) {
  require @game?.phase == :night

  claim has_no_empty_seat(self)

  // One night ends, and each member, whether connected or cut off, is sent its news and one report
  // of it.
  claim @nights() == (old self).nights() + 1
  claim @members.size == old @members.size and every member in @members { member.seat is not none }
  claim if @game is some(game) {
    every at, member in @members {
      was_told(
        (old @members)[at],
        member,
        "\n{narrator.dawn(game, game.rounds[game.rounds.size - 1])}\n{narrator.morning_report(game, game.rounds.size, member.own_seat())}",
      )
    }
  }

  edit game = @game else panic("it is night")
  game.end_night()
  news = narrator.dawn(game, game.rounds[game.rounds.size - 1])
  for edit member in @members {
    member.tell("\n{news}")
    member.report(game)
  }
}

// Prompts each member for the night or the day that has begun, and starts its clock.
fn Room.announce_phase(edit self) {
  proved require @is_playing() and every member in @members { member.seat is not none }
  claim identical(@game, old @game)
  claim if has_no_empty_seat(old self) { has_no_empty_seat(self) }

  game = @game else panic("there is no match to announce")
  for edit member in @members {
    member.tell("")
    member.prompt(game)
  }

  @start_clock(if game.phase is :night { @night_length } else { @day_length })
}

fn Room.start_clock(edit self, length: Duration) {
  @alarm = Alarm { at: Clock.monotonic() + length - warning_time, is_warning: true }
  @tell_everyone("It ends in {length.seconds()} seconds, or when everyone has chosen.")
}

pub fn Room.tick(edit self, now: MonotonicTime) {
  // The clock ends nothing without a warning, or before the deadline.
  claim if (old @alarm) is some(due) and (due.is_warning or now < due.at) {
    identical(@game, old @game)
  }

  alarm = @alarm else return
  if now < alarm.at { return }
  if alarm.is_warning {
    @alarm = Alarm { at: alarm.at + warning_time, is_warning: false }
    return @tell_everyone("{warning_time.seconds()} seconds are left.")
  }

  @advance()
  @advance_if_ready()
}
