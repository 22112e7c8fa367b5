// What the referee tells one player alone. Each method takes the seat and the outbox from the same
// member, and main.stet claims that nothing else words these secrets.
part of room

fn Member.tell_role(edit self, game: Game) {
  proved require @sits_in(game)
  claim was_told(old self, self, narrator.secret_role(game, @own_seat()))

  @tell(narrator.secret_role(game, @own_seat()))
}

fn Member.prompt(edit self, game: Game) {
  proved require @sits_in(game)
  claim was_told(old self, self, narrator.prompt(game, @own_seat()))

  @tell(narrator.prompt(game, @own_seat()))
}

// Gives the report of the latest night.
fn Member.report(edit self, game: Game) {
  proved require @sits_in(game) and game.rounds.size > 0
  claim was_told(old self, self, narrator.morning_report(game, game.rounds.size, @own_seat()))

  @tell(narrator.morning_report(game, game.rounds.size, @own_seat()))
}

fn Member.tell_notes(edit self, game: Game) {
  proved require @sits_in(game)
  claim was_told(old self, self, narrator.notes(game, @own_seat()))

  @tell(narrator.notes(game, @own_seat()))
}

// A connection can die long before the server finds out, so any line that was sent may be lost.
fn Member.catch_up(edit self, game: Game) {
  proved require @sits_in(game)

  @tell("\nIn case you missed anything, here are your notes.")
  @tell_notes(game)
  @tell(narrator.recap(game))
  @prompt(game)
  if game.phase is :over(_) { @tell("Type \"story\" to hear every night explained.") }
}
