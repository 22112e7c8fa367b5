// What the referee tells one player alone. Each method takes the seat and the outbox from the same
// member, and main.stet claims that nothing else words these secrets.
part of room

// The member's seat is the one with their name.
spec fn Member.sits_in(self, game: Game) -> Bool {
  @seat is some(seat) and seat < game.players.size and game.players[seat].name == @name
}

// The member has been told just this, and nothing else about them has changed.
spec fn was_told(before: Member, after: Member, news: Str) -> Bool {
  is_same_member(before, after) and after.outbox.text == before.outbox.text + news + "\n"
}

spec fn is_same_member(before: Member, after: Member) -> Bool {
  after.name == before.name
    and after.key == before.key
    and after.session == before.session
    and after.seat == before.seat
    and after.cut_off_at == before.cut_off_at
}

spec fn loses_no_news(before: [Member], after: [Member]) -> Bool {
  every member in after {
    any was in before {
      was.name == member.name and member.outbox.text.starts_with(was.outbox.text)
    }
  }
}

spec fn only_adds_lines(before: Room, after: Room) -> Bool {
  after.members.size == before.members.size and every at, was in before.members {
    is_same_member(was, after.members[at])
      and after.members[at].outbox.text.starts_with(was.outbox.text)
  }
}

spec fn only_sender_heard(before: Room, after: Room, session: Session) -> Bool {
  after.members.size == before.members.size and every at, was in before.members {
    was.session == session or after.members[at].outbox == was.outbox
  }
}

spec fn player_of(room: Room, member: Member) -> Player? {
  (try room.game).players.get(try member.seat)
}

spec fn is_out(room: Room, member: Member) -> Bool {
  player_of(room, member) is some(player) and not player.is_in
}

spec fn unheard_except(before: Room, after: Room, may_hear: fn(Player) -> Bool) -> Bool {
  after.members.size == before.members.size and every at, was in before.members {
    (player_of(before, was) is some(player) and may_hear(player))
      or after.members[at].outbox == was.outbox
  }
}

// Nothing has changed, except the connections and the outboxes of those who are out.
spec fn leaves_no_trace(before: Room, after: Room) -> Bool {
  identical(after, Room {
    ..before,
    members: after.members,
    last_disconnect: after.last_disconnect,
  })
    and after.members.size == before.members.size
    and every at, was in before.members {
      member = after.members[at]
      if is_out(before, was) {
        member.name == was.name and member.seat == was.seat
      } else {
        member == was
      }
    }
}

fn Member.tell_role(edit self, game: Game) {
  proved require @sits_in(game)
  claim was_told(old self, self, narrator.secret_role(game, @own_seat()))

  @tell(narrator.secret_role(game, @own_seat()))
}

fn Member.prompt(edit self, game: Game) {
  proved require @sits_in(game)
  claim was_told(old self, self, narrator.prompt(game, @own_seat()))

  @tell(narrator.prompt(game, @own_seat()))
}

// Gives the report of the latest night.
fn Member.report(edit self, game: Game) {
  proved require @sits_in(game) and game.rounds.size > 0
  claim was_told(old self, self, narrator.morning_report(game, game.rounds.size, @own_seat()))

  @tell(narrator.morning_report(game, game.rounds.size, @own_seat()))
}

fn Member.tell_notes(edit self, game: Game) {
  proved require @sits_in(game)
  claim was_told(old self, self, narrator.notes(game, @own_seat()))

  @tell(narrator.notes(game, @own_seat()))
}

// A connection can die long before the server finds out, so any line that was sent may be lost.
fn Member.catch_up(edit self, game: Game) {
  proved require @sits_in(game)

  @tell("\nIn case you missed anything, here are your notes.")
  @tell_notes(game)
  @tell(narrator.recap(game))
  @prompt(game)
  if game.phase is :over(_) { @tell("Type \"story\" to hear every night explained.") }
}
