import ./cast { Role }
import ./night { Plan, Power }
import ./order { max_seats }

const names: List<Text> = [
  "Ann", "Bob", "Cat", "Dan", "Eve", "Fay", "Gus", "Hal", "Ivy", "Jon", "Kit", "Lou",
]

// Everyone has every power, and Ann is the only culprit. A plan that's refused becomes sleep.
fn after_night(plans: [Plan]) -> Game {
  roles = List.filled_by(plans.size, seat => Role {
    name: "Rider",
    side: if seat == 0 { :culprit } else { :honest },
    powers: copy Power.all,
  })

  var game = Game(names[..plans.size], roles)
  for seat, plan in plans {
    game.hand_in(seat, plan) catch _ {}
  }

  game.end_night()
  game
}

fn explained(plans: [Plan]) -> List<Text> {
  game = after_night(plans)
  explain_night(game, game.rounds[0])
}

test "a night is explained from cause to effect" {
  expect explained([
    :visit(:unlatch, 5),
    :visit(:guard, 5),
    :visit(:distract, 1),
    :swap(3, 5),
    :visit(:search, 5),
    :sleep,
  ])
    == [
      "Cat set out to distract Bob. Bob was kept talking all night.",
      "Dan set out to swap the signs of Dan and Fay, and did.",
      "Eve set out to search Fay's stall, but the swap by Dan led to Dan's stall. The report said: \"You searched the stall marked Fay. It belongs to an honest rider.\"",
      "Bob set out to guard Fay's stall, but was distracted by Cat.",
      "Ann set out to unlatch Fay's stall, but the swap by Dan led to Dan's stall. Dan's pony got out.",
      "Fay slept.",
    ]
}

test "a circle is explained once, with each of its links" {
  expect explained([
    :visit(:unlatch, 3),
    :visit(:distract, 2),
    :swap(2, 3),
    :visit(:distract, 1),
    :visit(:guard, 3),
    :sleep,
  ])
    == [
      "Bob, Cat and Dan depended on each other in a circle, and failed:",
      "  Bob set out to distract Cat, which Cat could redirect and Dan could block.",
      "  Cat set out to swap the signs of Cat and Dan, which Bob could block.",
      "  Dan set out to distract Bob, which Bob could block.",
      "Eve set out to guard Dan's stall. That saved Dan's pony.",
      "Ann set out to unlatch Dan's stall. It was guarded by Eve.",
      "Fay slept.",
    ]
}

test "the story has every role, night and day" {
  var game = after_night([:visit(:unlatch, 3), :sleep, :sleep, :sleep])
  _ = game.end_day()
  game.hand_in(0, :visit(:unlatch, 2))
  game.end_night()
  expect tell(game).lines()[4..].join("\n") == """
      Dan: Rider (honest, unlatch, guard, distract, swap, follow, watch and search)
    Night 1, as it really happened:
      Ann set out to unlatch Dan's stall. Dan's pony got out.
      Bob, Cat and Dan slept.
    Day 1:
      No votes were cast.
      Nobody is sent home.
    Night 2, as it really happened:
      Ann set out to unlatch Cat's stall. Cat's pony got out.
      Bob and Cat slept.
    """
}

test "every action is explained exactly once, and no reason is left blank" (
  plans: [Plan; max_seats],
) {
  game = after_night(plans)
  lines = explain_night(game, game.rounds[0])
  for seat, plan in game.rounds[0].night.plans {
    expect lines.count(line => line.contains("{names[seat]} set out")) == Int(plan is not :sleep)
  }

  expect not lines.any(line => line.contains(" .") or line.contains("by  "))
}
