// The story of a match that is over, and who can still get it.
part of room

// A match's verdict and story, and the keys of those who had a place when it ended.
type Epilogue { text: Text, keys: List<Text> }

// The answer to a key that has lost its place since the last match ended.
pub data LostPlace { epilogue: Text }

fn closing(game: Game) -> Text {
  proved require game.phase is :over(_)

  "\n{story.tell(game)}\n\nThe host can type \"start\" to play again."
}

fn Room.last_story(self) -> Text {
  game = @game else fail refusal("no match has been played here yet.")
  if game.phase is not :over(_) { fail refusal("that has to wait until the match is over.") }
  story.tell(game)
}
