import ./words { Refusal }

fn Room.refusal_of(edit self, key: Str) -> Text? {
  @rejoin(key, Session(99)) catch refused {
    return match refused {
      Refusal(plain) => plain.reason
      LostPlace(lost) => lost.epilogue
    }
  }

  none
}

// Tries every key that has lost its place, in whatever way, as matches come and go. Returns how
// many tries got a story.
fn try_lost_keys(seed: Int) -> Int {
  var rng = random.new(seed), scene = Scene(jumbled, all_powerful([ann, dan]))
  var issued = Set<Text>(), finishers = List<Text>(), ending = "", stories = 0
  for _ in 0..300 {
    for member in scene.room.members { issued.add(member.key) }
    was_playing = scene.room.is_playing()
    _ = scene.wander(edit rng)
    keys = scene.room.members.map(member => member.key)
    if was_playing and scene.room.game?.phase is some(:over(outcome)) {
      finishers = copy keys
      ending = "{narrator.verdict(outcome)}\n\n{scene.room.last_story()}"
    }

    var tried = copy scene.room
    for key in issued.keys().filter(key => not keys.has(key)) {
      answer = tried.refusal_of(key)
      if finishers.has(key) {
        expect answer == ending
        stories += 1
      } else {
        expect answer == "that key doesn't fit."
      }
    }

    expect tried == scene.room
  }

  stories
}

test "a lost key changes nothing, and gets the last story just if it had a place at that end" (
  seed: Int,
) {
  _ = try_lost_keys(seed)
}

test "rooms that wander often have a lost key that gets a story" {
  expect List.filled_by(20, seed => try_lost_keys(seed)).count(stories => stories > 0) >= 10
}
