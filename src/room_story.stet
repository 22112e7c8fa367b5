// The story of a match that is over, and who can still get it.
part of room

const invitation = "The host can type \"start\" to play again."

// A match's verdict and story, and the keys of those who had a place when it ended.
type Epilogue { text: Text, keys: List<Text> }

// The answer to a key that has lost its place since the last match ended.
pub data LostPlace { epilogue: Text }

// Tells everyone the verdict and the story, and keeps those for anyone who then loses their place.
fn Room.end_match(edit self) {
  claim identical(@game, old @game)
  claim if has_no_empty_seat(old self) { has_no_empty_seat(self) }
  claim has_told_any_story(self)

  game = @game else panic("there is no match to end")
  :over(ending) = game.phase else panic("the match isn't over")
  text = "{narrator.verdict(ending)}\n\n{story.tell(game)}"
  @alarm = none
  @tell_everyone("\n{text}\n\n{invitation}")
  @epilogue = Frozen.of(Epilogue { text, keys: @members.map(member => member.key) })
}

fn Room.last_story(self) -> Text {
  game = @game else fail refusal("no match has been played here yet.")
  if game.phase is not :over(_) { fail refusal("that has to wait until the match is over.") }
  story.tell(game)
}
