import ./words { Refusal }

const ann = 0
const bob = 1
const cat = 2
const dan = 3
const eve = 4
const fay = 5

// Ann is the only culprit, and Bob the only guard.
fn new_game() -> Game {
  thief = Role { name: "Thief", side: :culprit, powers: [:unlatch, :swap, :watch] }
  groom = Role { name: "Groom", side: :honest, powers: [:guard] }
  rider = Role { name: "Rider", side: :honest }
  Game(["Fay", "Ann", "Eve", "Bob", "Dan", "Cat"], [thief, groom, rider, rider, rider, rider])
}

fn Game.let_out(edit self, stall: Seat) {
  @hand_in(ann, :visit(:unlatch, stall))
  @end_night()
}

fn Game.send_home(edit self, seat: Seat) {
  for voter in @seats_in_play() { @vote(voter, :against(seat)) }
  _ = @end_day()
}

test "the honest win by sending the last culprit home" {
  var game = new_game()
  game.let_out(fay)
  expect game.phase == :day and game.seats_in_play() == [ann, bob, cat, dan, eve]
  game.send_home(ann)
  expect game.phase == :over(:honest_win)
}

test "the culprits win once they are as many as the honest" {
  var game = new_game()
  game.let_out(fay)
  game.send_home(eve)
  game.let_out(dan)
  expect game.phase == :day
  game.send_home(cat)
  expect game.phase == :over(:culprits_win)
}

test "three quiet rounds in a row are a draw" {
  var game = new_game()
  for round in 1..=6 {
    expect game.phase == :night
    if round == 3 { game.let_out(fay) } else { game.end_night() }
    _ = game.end_day()
  }

  expect game.phase == :over(:draw)
}

test "a later plan doesn't replace an earlier one, and none is kept for the next night" {
  var game = new_game()
  game.hand_in(bob, :visit(:guard, fay))
  expect game.hand_in(bob, :visit(:guard, eve)) fails Refusal {
    reason: "your plan is to guard Fay's stall, and that is final.",
  }

  expect not game.awaits(bob) and game.awaits(cat)
  game.let_out(fay)
  expect game.players[fay].is_in
  _ = game.end_day()

  expect game.awaits(bob)
  game.let_out(fay)
  expect not game.players[fay].is_in
}

test "those who don't vote count for nobody, unless they are out" {
  var game = new_game()
  game.let_out(fay)
  votes = each(2, 3)
  for voter in 0..votes { game.vote(voter, :against(eve)) }
  _ = game.end_day()
  expect game.players[eve].is_in == (votes == 2)
}

test "a move that the rules don't allow is refused" {
  var game = new_game()
  expect game.hand_in(bob, :visit(:unlatch, ann)) fails Refusal {
    reason: "your role can't unlatch.",
  }

  expect game.hand_in(bob, :swap(ann, cat)) fails Refusal { reason: "your role can't swap." }
  expect game.hand_in(bob, :visit(:guard, bob)) fails Refusal { .. }
  expect game.hand_in(ann, :swap(cat, cat)) fails Refusal { reason: "a swap takes two signs." }
  expect game.vote(ann, :nobody) fails Refusal { reason: "voting has to wait for the day." }
  game.hand_in(ann, each(Plan.visit(:watch, ann), :swap(ann, cat)))

  game = new_game()
  game.let_out(fay)
  expect game.hand_in(ann, :sleep) fails Refusal { reason: "that has to wait for the night." }
  expect game.vote(fay, :nobody) fails Refusal { reason: "you are out of the match." }
  expect game.target("Fay") fails Refusal { reason: "Fay is out of the match." }
  expect game.target("Zed") fails Refusal { .. }

  _ = game.end_day()
  expect game.hand_in(fay, :sleep) fails Refusal { reason: "you are out of the match." }
  expect not game.awaits(fay)
}

test "one culprit inherits unlatching, once no other can do it" {
  thief = Role { name: "Thief", side: :culprit, powers: [:unlatch] }
  mole = Role { name: "Mole", side: :culprit, powers: [:follow] }
  rider = Role { name: "Rider", side: :honest }
  var game = Game(
    ["Ann", "Bob", "Cat", "Dan", "Eve", "Fay", "Gus"],
    [thief, rider, mole, mole, rider, rider, rider],
  )
  expect game.hand_in(cat, :visit(:unlatch, bob)) fails Refusal { .. }
  game.end_night()
  game.send_home(ann)

  expect [bob, cat, dan].map(seat => game.powers_of(seat)) == [[], [:follow, :unlatch], [:follow]]
  game.hand_in(cat, :visit(:unlatch, bob))
  game.end_night()
  expect not game.players[bob].is_in
}

test "if the last culprit and the last honest player go out together, the honest win" {
  thief = Role { name: "Thief", side: :culprit, powers: [:unlatch] }
  var game = Game(["Ann", "Bob"], [thief, Role { ..thief, side: :honest }])
  game.hand_in(bob, :visit(:unlatch, ann))
  game.let_out(bob)
  expect game.seats_in_play() == [] and game.phase == :over(:honest_win)
}

fn limited_thief(limits: Limits) -> Role {
  Role { name: "Thief", side: :culprit, powers: [:unlatch], limits: [(:unlatch, limits)] }
}

// The first few players have these roles, and the rest of the nine have no powers.
fn game_of_nine(roles: [Role]) -> Game {
  Game(
    ["Ann", "Bob", "Cat", "Dan", "Eve", "Fay", "Gus", "Hal", "Ivy"],
    roles + List.filled(9 - roles.size, Role { name: "Rider", side: :honest }),
  )
}

test "an heir has the limits of the first culprit by name who was dealt unlatching" {
  var game = game_of_nine([
    Role { ..limited_thief(Limits { from: 9 }), side: :honest },
    Role { name: "Mole", side: :culprit },
    limited_thief(Limits { uses: 1 }),
    limited_thief(Limits { from: 8 }),
  ])

  for seat in each([cat, dan], [dan, cat]) {
    game.end_night()
    game.send_home(seat)
  }

  game.hand_in(bob, :visit(:unlatch, eve))
  game.end_night()
  _ = game.end_day()
  expect game.hand_in(bob, :visit(:unlatch, fay)) fails Refusal {
    reason: "you can't unlatch tonight, since it has no uses left.",
  }
}

test "a tangled plan is a use, and limits on one power leave another alone" {
  once = Limits { uses: 1, rests: true, roams: true }
  gossip = Role {
    name: "Gossip",
    side: :honest,
    powers: [:distract, :watch],
    limits: [(:distract, once), (:watch, once)],
  }

  var game = game_of_nine([gossip, gossip, limited_thief(unlimited)])
  game.hand_in(ann, :visit(:distract, bob))
  game.hand_in(bob, :visit(:distract, ann))
  game.end_night()
  expect game.rounds[0].night.outcomes[ann] is :tangled
  _ = game.end_day()

  expect game.hand_in(ann, :visit(:distract, cat)) fails Refusal {
    reason: "you can't distract tonight, since it has no uses left.",
  }

  game.hand_in(ann, :visit(:watch, bob))
}

// Lets the rest of the match go by with no plans or votes, and returns its number of rounds.
fn Game.idle_to_a_draw(edit self) -> Int {
  while @phase is :night {
    @end_night()
    _ = @end_day()
  }

  expect @phase == :over(:draw)
  @rounds.size
}

test "a draw is counted from the earliest culprit's first night, even if that culprit is out" {
  var game = game_of_nine([
    Role { ..limited_thief(unlimited), side: :honest },
    limited_thief(Limits { from: 9 }),
    limited_thief(Limits { from: 4 }),
    Role { name: "Mole", side: :culprit },
  ])

  game.end_night()
  game.send_home(each(bob, cat, eve))
  expect game.idle_to_a_draw() == 6
}

test "quiet rounds count towards a draw when no uses are left" {
  var game = game_of_nine([limited_thief(Limits { uses: 1 })])
  game.let_out(fay)
  _ = game.end_day()
  expect game.idle_to_a_draw() == 4
}
