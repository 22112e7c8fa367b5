import random
import ./cast { Role }
import ./limits { Limits }
import ./night { Outcome, Plan, Power }
import ./order { max_seats, seats }

const names: List<Text> = [
  "Ann", "Bob", "Cat", "Dan", "Eve", "Fay", "Gus", "Hal", "Ivy", "Jon", "Kit", "Lou",
]

// Everyone has every power, and Ann is the only culprit. A plan that's refused becomes sleep.
fn after_night(plans: [Plan]) -> Game {
  roles = List.filled_by(plans.size, seat => Role {
    name: "Rider",
    side: if seat == 0 { :culprit } else { :honest },
    powers: copy Power.all,
  })

  var game = Game(names[..plans.size], roles)
  for seat, plan in plans {
    game.hand_in(seat, plan) catch _ {}
  }

  game.end_night()
  game
}

fn explained(plans: [Plan]) -> List<Text> {
  game = after_night(plans)
  explain_night(game, 0)
}

test "a night is explained from cause to effect" {
  expect explained([
    :visit(:unlatch, 5),
    :visit(:guard, 5),
    :visit(:distract, 1),
    :swap(3, 5),
    :visit(:search, 5),
    :sleep,
  ])
    == [
      "Cat set out to distract Bob. Bob was kept talking all night.",
      "Dan set out to swap the signs of Dan and Fay, and did.",
      "Eve set out to search Fay's stall, but the swap by Dan led to Dan's stall. The report said: \"You searched the stall marked Fay. It belongs to an honest rider.\"",
      "Bob set out to guard Fay's stall, but was distracted by Cat.",
      "Ann set out to unlatch Fay's stall, but the swap by Dan led to Dan's stall. Dan's pony got out.",
      "Fay slept.",
    ]
}

test "a circle is explained once, with each of its links" {
  expect explained([
    :visit(:unlatch, 3),
    :visit(:distract, 2),
    :swap(2, 3),
    :visit(:distract, 1),
    :visit(:guard, 3),
    :sleep,
  ])
    == [
      "Bob, Cat and Dan depended on each other in a circle, and failed:",
      "  Bob set out to distract Cat, which Cat could redirect and Dan could block.",
      "  Cat set out to swap the signs of Cat and Dan, which Bob could block.",
      "  Dan set out to distract Bob, which Bob could block.",
      "Eve set out to guard Dan's stall. That saved Dan's pony.",
      "Ann set out to unlatch Dan's stall. It was guarded by Eve.",
      "Fay slept.",
    ]
}

test "the story has every role, night and day" {
  var game = after_night([:visit(:unlatch, 3), :sleep, :sleep, :sleep])
  _ = game.end_day()
  game.hand_in(0, :visit(:unlatch, 2))
  game.end_night()
  expect tell(game).lines()[4..].join("\n") == """
      Dan: Rider (honest, unlatch, guard, distract, swap, follow, watch and search)
    Night 1, as it really happened:
      Ann set out to unlatch Dan's stall. Dan's pony got out.
      Bob, Cat and Dan slept.
    Day 1:
      No votes were cast.
      Nobody is sent home.
    Night 2, as it really happened:
      Ann set out to unlatch Cat's stall. Cat's pony got out.
      Bob and Cat slept.
    """
}

test "every action is explained exactly once, and no reason is left blank" (
  plans: [Plan; max_seats],
) {
  game = after_night(plans)
  lines = explain_night(game, 0)
  for seat, plan in game.rounds[0].night.plans {
    expect lines.count(line => line.contains("{names[seat]} set out")) == Int(plan is not :sleep)
  }

  expect not lines.any(line => line.contains(" .") or line.contains("by  "))
}

test "a guard's night is told by the stall that they stood at" {
  expect explained([
    :visit(:unlatch, 4),
    :visit(:guard, 4),
    :swap(4, 5),
    :visit(:guard, 5),
    :sleep,
    :sleep,
  ])
    == [
      "Cat set out to swap the signs of Eve and Fay, and did.",
      "Bob set out to guard Eve's stall, but the swap by Cat led to Fay's stall. That saved Fay's pony.",
      "Dan set out to guard Fay's stall, but the swap by Cat led to Eve's stall. Nobody tried the latch.",
      "Ann set out to unlatch Eve's stall, but the swap by Cat led to Fay's stall. It was guarded by Bob.",
      "Eve and Fay slept.",
    ]
}

test "two circles are told apart, and so are distractions that came to nothing" {
  expect explained([
    :visit(:distract, 1),
    :visit(:distract, 0),
    :swap(8, 9),
    :swap(9, 10),
    :visit(:distract, 0),
    :visit(:distract, 11),
    :visit(:distract, 7),
    :swap(6, 7),
    :sleep,
    :sleep,
    :sleep,
    :sleep,
  ]).filter(line => not line.contains("Gus") and not line.starts_with("  "))
    == [
      "Eve set out to distract Ann. Ann's plan was tangled anyway.",
      "Fay set out to distract Lou. Lou was asleep anyway.",
      "Cat and Dan depended on each other in a circle, and failed:",
      "Ann and Bob depended on each other in a circle, and failed:",
      "Ivy, Jon, Kit and Lou slept.",
    ]

  expect explained([:visit(:distract, 1), :sleep, :swap(0, 1)])[1]
    == "Ann set out to distract Bob, but the swap by Cat led to Ann's stall. There was nobody else to talk to."
}

test "each role and each day is told as it was, and those who are out aren't said to sleep" {
  var game = after_night(List.filled(4, Plan.sleep))
  for voter in 0..3 { game.vote(voter, :against(3)) }
  _ = game.end_day()
  game.end_night()
  for voter in 1..3 { game.vote(voter, :against(0)) }
  _ = game.end_day()

  powers = "unlatch, guard, distract, swap, follow, watch and search"
  expect tell(game) == """
    Who was who:
      Ann: Rider (culprit, {powers})
      Bob: Rider (honest, {powers})
      Cat: Rider (honest, {powers})
      Dan: Rider (honest, {powers})
    Night 1, as it really happened:
      Ann, Bob, Cat and Dan slept.
    Day 1:
      Votes: 3 for Dan (Ann, Bob and Cat).
      Dan didn't vote, which counts as 1 for nobody.
      Dan is sent home. Dan's role was Rider (honest, {powers}).
    Night 2, as it really happened:
      Ann, Bob and Cat slept.
    Day 2:
      Votes: 2 for Ann (Bob and Cat).
      Ann didn't vote, which counts as 1 for nobody.
      Ann is sent home. Ann's role was Rider (culprit, {powers}).
    """
}

// The errands that meet are the likeliest.
fn busy_plans(seed: Int) -> List<Plan> {
  var rng = random.new(seed), plans = List<Plan>()
  for _ in 0..8 {
    power = rng.choice([Power.unlatch, :guard, :guard, :distract, :distract, :swap, :swap])
      else panic("none")
    sign = rng.below(8)
    plans.push(if power == :swap { :swap(sign, rng.below(8)) } else { :visit(power, sign) })
  }

  plans
}

fn those_who(night: Night, did: fn(Plan, Outcome) -> Bool) -> Text {
  listed(
    seats(night.plans.size)
      .filter(seat => did(night.plans[seat], night.outcomes[seat]))
      .map(seat => names[seat])
  )
}

test "the story names just those who distracted, misled or stopped each player" (seed: Int) {
  game = after_night(busy_plans(seed))
  night = game.rounds[0].night
  lines = explain_night(game, 0)
  for seat, fate in night.outcomes {
    line = lines.first_where(line => line.starts_with("{names[seat]} set out")) else continue
    if fate is :distracted {
      talkers = those_who(
        night,
        (plan, outcome) => plan is :visit(:distract, _) and outcome == :arrived(seat),
      )
      expect line.ends_with(" distracted by {talkers}.")
    }

    (:visit(errand, sign), :arrived(stall) | :turned_away(stall)) =
      (night.plans[seat], fate) else continue
    swapper =
      those_who(night, (plan, outcome) => outcome is :swapped and plan.moves(sign) is not none)
    expect line.contains(" swap by {swapper} led to {names[stall]}'s stall.") == (sign != stall)

    guards =
      those_who(night, (plan, outcome) => plan is :visit(:guard, _) and outcome == :arrived(stall))
    intruders = those_who(
      night,
      (plan, outcome) => plan is :visit(:unlatch, _) and outcome == :turned_away(stall),
    )
    is_out = not game.players[stall].is_in
    expect line.ends_with(" {names[stall]}'s pony got out.") == (errand == :unlatch and is_out)
    expect line.ends_with(" guarded by {guards}.") == (errand == :unlatch and not is_out)
    expect line.ends_with(" saved {names[stall]}'s pony.") == (errand == :guard and intruders != "")
  }
}

test "each plan of a power that has uses is marked, however it turned out" {
  gossip = Role {
    name: "Gossip",
    side: :honest,
    powers: [:distract, :swap, :watch],
    limits: [
      (:distract, Limits { uses: 3 }),
      (:swap, Limits { uses: 1 }),
      (:watch, Limits { rests: true }),
    ],
  }

  thief = Role { name: "Thief", side: :culprit, powers: [:unlatch] }
  var game = Game(names[..5], [gossip, gossip, gossip, gossip, thief])
  nights: List<List<Plan>> = [
    [:visit(:distract, 1), :visit(:distract, 0)],
    [:visit(:distract, 4), :visit(:watch, 1), :visit(:distract, 0), :swap(1, 3)],
  ]

  for plans in nights {
    for seat, plan in plans { game.hand_in(seat, plan) }
    game.end_night()
    _ = game.end_day()
  }

  expect explain_night(game, 0)[1..3] == [
    "  Ann set out to distract Bob (use 1 of 3), which Bob could block.",
    "  Bob set out to distract Ann (use 1 of 3), which Ann could block.",
  ]
  expect explain_night(game, 1).sorted() == [
    "Ann set out to distract Eve (use 2 of 3), but was distracted by Cat.",
    "Bob set out to watch Bob's stall, but the swap by Dan led to Dan's stall. The report said: \"You watched the stall marked Bob, and saw Dan.\"",
    "Cat set out to distract Ann (use 1 of 3). Ann was kept talking all night.",
    "Dan set out to swap the signs of Bob and Dan (use 1 of 1), and did.",
    "Eve slept.",
  ]
}
