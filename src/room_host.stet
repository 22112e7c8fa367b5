// Who a room's host is, and what only they can do: set a match up, start it and kick a player.
part of room

// A player can only be kicked from a match once cut off for this long.
const min_time_cut_off = 60s

const max_backlog_size = 256 << 10  // This is more than the longest match has to tell.

// The host is the earliest to have joined, of those who are connected and, during a match, in.
fn Room.host(self) -> Text? {
  // The host's commands never rest with someone who can't use them, while someone else could.
  claim if result is some(host) {
    any member in @members { member.name == host and has_a_say(self, member) }
  } else {
    every member in @members { not has_a_say(self, member) }
  }

  @members.first_where(member => not member.is_cut_off() and not @is_onlooker(member))?.name
}

// Call this after anything that could change who the host is.
fn Room.announce_new_host(edit self) {
  claim only_adds_lines(old self, self)
  claim if has_no_empty_seat(old self) { has_no_empty_seat(self) }

  host = @host()
  if host is some(name) and name != @known_host { @mention("{name} is now the host.") }
  @known_host = host
}

fn Room.set_up(edit self, at: Int, setup: Setup) {
  host = @host() else fail refusal("there is no host until someone who is in comes back.")
  if @members[at].name != host { fail refusal("only the host, {host}, can do that.") }

  if @is_playing() and setup is not :kick(_) {
    fail refusal("that has to wait until the match is over.")
  }

  match setup {
    :start => @start()
    :define(role, count) => {
      @cast.define(role, count)
      @mention("The host has composed {count} x {role.describe()}.")
    }
    :clock(night, day) => {
      @night_length = night
      @day_length = day
      @mention("A night now lasts up to {night.seconds()} seconds, and a day {day.seconds()}.")
    }
    :kick(name) => @kick(host, name, Clock.monotonic())
    :drop(role_name) => {
      @cast.remove(role_name)
      @mention("The host has dropped the {role_name}.")
    }
  }
}

// A start drops those who can't be, which keeps news from piling up over many matches.
fn Member.can_be_dealt_in(self) -> Bool {
  not @is_cut_off() and @outbox.text.size <= max_backlog_size
}

// Returns the names of the members whom a start would keep now.
fn Room.next_players(self) -> List<Text> {
  @members.filter_map(member => if member.can_be_dealt_in() { member.name } else { none })
}

fn Room.start(edit self) {
  // This is settled first, since the news of one who is dropped adds to the others' backlogs.
  kept = @next_players()
  while @members.find_where(member => not kept.has(member.name)) is some(at) { @leave(at) }

  var rng = random.new(Random.bytes(8).load_le64(0))
  @begin(Game(@members.map(member => member.name), @cast.deal(@members.size, edit rng)))
}

fn Room.kick(edit self, host: Str, name: Str, now: MonotonicTime) {
  claim if fails { identical(self, old self) }
  claim every was in old @members {
    (any member in @members { member.name == was.name }) == not (succeeds and was.name == name)
  }

  claim if (old self).is_playing() {
    succeeds == any was in old @members {
      was.name == name and not is_out(old self, was) and has_been_cut_off_a_minute(was, now)
    }
  }

  at = @members.find_where(member => member.name == name)
    else fail refusal("nobody here is called {name}.")
  if not @is_playing() { return @leave(at) }

  // Being out comes first, since the other refusals would tell whether that player is connected.
  target = @members[at]
  if @is_onlooker(target) { fail refusal("{name} is already out.") }
  if not target.is_cut_off() {
    fail refusal("{name} is connected, so can't be kicked from a match.")
  }

  left = min_time_cut_off - (now - target.cut_off_at)
  if left > 0s {
    remaining = left.round_up(1s).seconds().with_noun("second remains", "seconds remain")
    fail refusal("it's too soon to kick {name}: {remaining}.")
  }

  @remove(at, "{host} has kicked {name}, who was cut off.")
}
