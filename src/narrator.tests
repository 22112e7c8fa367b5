import ./cast { Role }
import ./limits { Limits }

const thief = Role { name: "Thief", side: :culprit, powers: [:unlatch, :swap] }
const rider = Role { name: "Rider", side: :honest }

fn new_game() -> Game {
  Game(["Ann", "Bob", "Cat", "Dan", "Eve", "Fay"], [thief, rider, rider, thief, rider, rider])
}

test "only the culprits are told who the culprits are" {
  expect secret_role(new_game(), 0)
    == "Your role: Thief (culprit, unlatch and swap). You can \"whisper\" to Dan, on your side."
  expect secret_role(new_game(), 1)
    == "Your role: Rider (honest, no powers). Find the culprits, and vote them home."
}

test "a player is offered just their own powers" {
  night = "Night 1, with Ann, Bob, Cat, Dan, Eve and Fay."
  expect prompt(new_game(), 0)
    == "{night} Type \"unlatch NAME\" or \"swap NAME NAME\" or \"sleep\". A plan is final."
  expect prompt(new_game(), 1) == "{night} Type \"sleep\". A plan is final."
}

test "those who go out are unmasked, and still get a report" {
  var game = new_game()
  game.hand_in(0, :visit(:unlatch, 3))
  game.end_night()
  expect dawn(game, game.rounds[0])
    == "Dan's pony is loose! Dan runs after it, and is out. Dan's role was Thief (culprit, unlatch and swap)."
  expect morning_report(game, 1, 3) == "Report 1: You slept soundly."

  for voter in [1, 2, 4] { game.vote(voter, :against(5)) }
  game.vote(0, :nobody)
  day = game.end_day()
  expect dusk(game, day) == """
    Votes: 3 for Fay (Bob, Cat and Eve), 1 for nobody (Ann).
    Fay didn't vote, which counts as 1 for nobody.
    Fay is sent home. Fay's role was Rider (honest, no powers).
    """

  game.end_night()
  expect dawn(game, game.rounds[1]) == "The sun is up, and every pony is in its stall."
  expect morning_report(game, 2, 3) == "Report 2: You were out of the match."
  expect prompt(game, 3) == "Day 2, with Ann, Bob, Cat and Eve. You are out, but you can listen."
}

test "notes give each night's own report, and the dawn names every loser" {
  var game = new_game()
  game.hand_in(0, :swap(1, 2))
  game.end_night()
  _ = game.end_day()
  game.hand_in(0, :visit(:unlatch, 1))
  game.hand_in(3, :visit(:unlatch, 2))
  game.end_night()

  expect notes(game, 0) == """
    {secret_role(game, 0)}
      Report 1: You swapped the signs of Bob and Cat.
      Report 2: You unlatched the stall marked Bob.
    """
  expect dawn(game, game.rounds[1]) == """
    Bob's pony is loose! Bob runs after it, and is out. Bob's role was Rider (honest, no powers).
    Cat's pony is loose! Cat runs after it, and is out. Cat's role was Rider (honest, no powers).
    """
  expect prompt(game, 4)
    == "The match is over. The honest riders have lost their majority, so the culprits win!"
}

test "an heir is offered unlatching" {
  mole = Role { name: "Mole", side: :culprit }
  var game = Game(new_game().names(), [thief, rider, rider, mole, rider, rider])
  game.end_night()
  for voter in 0..6 { game.vote(voter, :against(0)) }
  _ = game.end_day()
  expect prompt(game, 3).ends_with(". Type \"unlatch NAME\" or \"sleep\". A plan is final.")
}

// Adds up each "3 for Fay" in the text, as a player who checks the referee would.
fn tally_in(text: Str) -> Map<Text, Int> {
  var tally = Map<Text, Int>()
  parts = text.words().list()
  for at, part in parts {
    if part.to_int() is some(count) and parts.get(at + 1) == "for" {
      tally.get_or_insert(parts[at + 2].trim_suffix("."), 0) += count
    }
  }

  tally
}

// With few choices, ties and narrow leads are common.
type FewVotes = missing | nobody | bob | cat

test "the tally counts everyone who is in, and whoever leads it goes home" (
  votes: [FewVotes; 6],
  loses_a_pony: Bool,
) {
  var game = new_game()
  if loses_a_pony { game.hand_in(0, :visit(:unlatch, 5)) }
  game.end_night()
  voters = game.seats_in_play()
  for voter in voters {
    game.vote(voter, match votes[voter] {
      :missing => continue
      :nobody => :nobody
      :bob => :against(1)
      :cat => :against(2)
    })
  }

  day = game.end_day()
  text = dusk(game, day)
  if voters.all(voter => votes[voter] is :missing) {
    expect text == "No votes were cast.\nNobody is sent home."
    return
  }

  tally = tally_in(text)
  expect tally.values().sum() == voters.size
  for name in ["Bob", "Cat"] {
    leads = tally.all((rival, count) => rival == name or count < (tally.get(name) else 0))
    expect text.contains("{name} is sent home.") == leads
  }
}

test "the prompt says how each limited power stands, and leaves out names that are out" {
  busy = Role {
    name: "Busybody",
    side: :honest,
    powers: [:swap, :guard, :search, :watch],
    limits: [
      (:swap, Limits { uses: 3, roams: true }),
      (:guard, Limits { rests: true }),
      (:search, Limits { from: 3, uses: 1 }),
    ],
  }

  var game = Game(new_game().names(), [thief, busy, rider, rider, rider, rider])
  game.hand_in(1, :swap(2, 1))
  game.end_night()
  sends_cat_home = each(false, true)
  for voter in 0..6 {
    game.vote(voter, if sends_cat_home { :against(2) } else { :nobody })
  }

  _ = game.end_day()

  stale = if sends_cat_home { "Bob" } else { "Bob or Cat" }
  expect prompt(game, 1).ends_with("""
    . Type "swap NAME NAME" or "guard NAME" or "watch NAME" or "sleep". A plan is final.
      swap [uses 3, roams]: ready, with 2 uses left, but you can't name {stale}.
      guard [rests]: ready.
      search [from 3, uses 1]: not tonight, since it only works from night 3.
    """)
  expect notes(game, 1).ends_with("\n  Your swap has 2 uses left.\n  Your search has 1 use left.")
}
