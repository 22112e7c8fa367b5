// A room's rules: who has a say, who may be kicked and who may hear what. Only claims use these, so
// keep them apart from the code that they judge.
part of room

// The member's seat is the one with their name.
spec fn Member.sits_in(self, game: Game) -> Bool {
  @seat is some(seat) and seat < game.players.size and game.players[seat].name == @name
}

spec fn player_of(room: Room, member: Member) -> Player? {
  (try room.game).players.get(try member.seat)
}

spec fn is_out(room: Room, member: Member) -> Bool {
  player_of(room, member) is some(player) and not player.is_in
}

spec fn has_a_say(room: Room, member: Member) -> Bool {
  member.session is not none and not (room.is_playing() and is_out(room, member))
}

spec fn Room.nights(self) -> Int { @game?.rounds.size else 0 }

spec fn Room.has_someone_to_wait_for(self) -> Bool {
  @game is some(game)
    and any member in @members { member.seat is some(seat) and has_a_move_to_make(game, seat) }
}

// Each player who is in is still a member, who may be cut off but hasn't quit.
spec fn has_no_empty_seat(room: Room) -> Bool {
  game = room.game else return true
  every player in game.players {
    not player.is_in or any member in room.members { member.name == player.name }
  }
}

// If the match is over, each member was last told its story, and how to play again.
spec fn has_told_any_story(room: Room) -> Bool {
  game = room.game else return true
  game.phase is not :over(_) or every member in room.members {
    member.outbox.text.ends_with("\n{story.tell(game)}\n\n{invitation}\n")
  }
}

spec fn is_kick_of(command: Command, member: Member) -> Bool {
  command is :set_up(:kick(name)) and name == member.name
}

spec fn has_been_cut_off_a_minute(member: Member, now: MonotonicTime) -> Bool {
  member.session is none and now - member.cut_off_at >= 60s
}

// Whoever is cut off was cut off before, and since the same moment.
spec fn keeps_time_cut_off(before: [Member], after: [Member]) -> Bool {
  every member in after {
    member.session is not none or any was in before {
      was.name == member.name and was.session is none and was.cut_off_at == member.cut_off_at
    }
  }
}

spec fn is_same_member(before: Member, after: Member) -> Bool {
  after.name == before.name
    and after.key == before.key
    and after.session == before.session
    and after.seat == before.seat
    and after.cut_off_at == before.cut_off_at
}

// The member has been told just this, and nothing else about them has changed.
spec fn was_told(before: Member, after: Member, news: Str) -> Bool {
  is_same_member(before, after) and after.outbox.text == before.outbox.text + news + "\n"
}

spec fn loses_no_news(before: [Member], after: [Member]) -> Bool {
  every member in after {
    any was in before {
      was.name == member.name and member.outbox.text.starts_with(was.outbox.text)
    }
  }
}

spec fn only_adds_lines(before: Room, after: Room) -> Bool {
  after.members.size == before.members.size and every at, was in before.members {
    is_same_member(was, after.members[at])
      and after.members[at].outbox.text.starts_with(was.outbox.text)
  }
}

spec fn only_sender_heard(before: Room, after: Room, session: Session) -> Bool {
  after.members.size == before.members.size and every at, was in before.members {
    was.session == session or after.members[at].outbox == was.outbox
  }
}

spec fn unheard_except(before: Room, after: Room, may_hear: fn(Player) -> Bool) -> Bool {
  after.members.size == before.members.size and every at, was in before.members {
    (player_of(before, was) is some(player) and may_hear(player))
      or after.members[at].outbox == was.outbox
  }
}

// Nothing has changed, except the connections and the outboxes of those who are out.
spec fn leaves_no_trace(before: Room, after: Room) -> Bool {
  identical(after, Room { ..before, members: after.members, last_parting: after.last_parting })
    and after.members.size == before.members.size
    and every at, was in before.members {
      member = after.members[at]
      if is_out(before, was) {
        member.name == was.name and member.seat == was.seat
      } else {
        member == was
      }
    }
}
