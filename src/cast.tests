import ./words { Refusal }

const thief = Role { name: "Thief", side: :culprit, powers: [:unlatch, :distract] }
const dog = Role { name: "Dog", side: :honest, powers: [:guard] }

fn cast_of(parts: [(Role, RoleCount)]) -> Cast {
  var cast = Cast {}
  for (role, count) in parts { cast.define(role, count) }
  cast
}

fn dealt(cast: Cast, player_count: Int, seed: Int = 1) -> List<Role> {
  var rng = random.new(seed)
  cast.deal(player_count, edit rng)
}

test "the house's roles suit every number of players" {
  count = each(6..=12)
  expect dealt(Cast {}, count).size == count
}

test "the host's roles are dealt, and the players left over are stablehands" (seed: Int) {
  expect describe_all(dealt(cast_of([(thief, 2), (dog, 1)]), 7, seed)) == """
      1 x Dog (honest, guard)
      4 x Stablehand (honest, no powers)
      2 x Thief (culprit, unlatch and distract)
    """
}

test "any seat can get the culprit" {
  cast = cast_of([(thief, 1)])
  found = List.filled_by(100, seed => dealt(cast, 6, seed).find(thief) else -1)
  expect Set.of(found) == Set.of([0, 1, 2, 3, 4, 5])
}

test "any of twelve seats can get it too" {
  cast = cast_of([(thief, 1)])
  expect Set.of(List.filled_by(200, seed => dealt(cast, 12, seed).find(thief) else -1)).size == 12
}

test "a role can be redefined or removed" {
  var cast = cast_of([(thief, 11), (thief, 1), (dog, 11)])
  expect cast.define(dog, 12) fails Refusal { .. }
  expect cast.define(stablehand, 1) fails Refusal { .. }
  cast.remove("Dog")
  expect cast.roles == [thief]
  expect cast.remove("Dog") fails Refusal { .. }
}

test "roles that wouldn't make a game are refused" {
  expect dealt(Cast {}, 5) fails Refusal {
    reason: "a match needs 6 to 12 players, and there are 5.",
  }

  expect dealt(Cast {}, 13) fails Refusal { .. }
  expect dealt(cast_of([(thief, 1), (dog, 6)]), 6) fails Refusal {
    reason: "there are roles for 7 players, and only 6 are here.",
  }

  expect dealt(
    cast_of([(Role { ..thief, side: :honest }, 1), (Role { ..dog, side: :culprit }, 1)]),
    6,
  ) fails Refusal { reason: "some culprit needs the power to unlatch." }
  expect dealt(cast_of([(thief, 3)]), 6) fails Refusal {
    reason: "the culprits have to be fewer than half of the players.",
  }

  expect dealt(cast_of([(thief, 3)]), 7).size == 7
}
