import random

fn outcomes(plans: [Plan]) -> List<Outcome> { resolve(plans).outcomes }

test "a guard keeps the pony in" {
  night = resolve([:visit(:unlatch, 2), :visit(:guard, 2), :sleep])
  expect night.outcomes == [:turned_away(2), :arrived(2), :slept]
  expect night.opened_stalls() == []
}

test "a distracted guard doesn't, unless the distraction is itself distracted" {
  plans: List<Plan> = [:visit(:unlatch, 3), :visit(:guard, 3), :visit(:distract, 1)]
  expect resolve(plans + [:sleep]).opened_stalls() == [3]

  night = resolve(plans + [:visit(:distract, 2)])
  expect night.outcomes == [:turned_away(3), :arrived(3), :distracted, :arrived(2)]
  expect night.sequence == [3, 2, 1, 0]
}

test "swapped signs redirect an errand, even to its player's own stall" {
  expect resolve([:visit(:unlatch, 1), :swap(1, 2), :sleep]).opened_stalls() == [2]
  expect resolve([:visit(:unlatch, 1), :swap(0, 1), :sleep]).opened_stalls() == [0]
  expect outcomes([:visit(:distract, 1), :sleep, :swap(0, 1)]) == [:arrived(0), :slept, :swapped]
}

test "swapped signs can lead a guard away, or to the right stall" {
  expect resolve([:visit(:unlatch, 2), :visit(:guard, 3), :swap(2, 3), :sleep]).opened_stalls()
    == [3]
  expect resolve([:visit(:unlatch, 3), :visit(:guard, 3), :swap(2, 3), :sleep]).opened_stalls()
    == []
}

test "distractions in a circle all fail, even if one of them is also distracted from outside" {
  expect outcomes([
    :visit(:distract, 1),
    :visit(:distract, 2),
    :visit(:distract, 0),
    :visit(:distract, 0),
  ]) == [:tangled, :tangled, :tangled, :arrived(0)]
}

test "a swap and the distraction that it would redirect are a circle" {
  expect outcomes([:visit(:distract, 1), :swap(1, 2), :sleep, :visit(:unlatch, 2)])
    == [:tangled, :tangled, :slept, :arrived(2)]
}

test "two swaps of one sign are a circle, and two of different signs aren't" {
  expect outcomes([:swap(0, 1), :swap(1, 2), :visit(:watch, 1)])
    == [:tangled, :tangled, :arrived(1)]
  expect outcomes([:swap(0, 1), :swap(2, 3), :sleep, :sleep])
    == [:swapped, :swapped, :slept, :slept]
}

test "a circle is judged from the plans, even if a swap in it is then stopped" {
  expect outcomes([
    :visit(:distract, 4),
    :visit(:distract, 0),
    :swap(1, 4),
    :visit(:distract, 2),
    :sleep,
  ]) == [:tangled, :tangled, :distracted, :arrived(2), :slept]
}

test "players who follow each other aren't a circle" {
  expect outcomes([:visit(:follow, 1), :visit(:follow, 0)]) == [:arrived(1), :arrived(0)]
}

// With few seats, generated plans often meet.
type FewSeats = Int where 0 <= it < 6

type Choice =
  | sleep
  | swap(FewSeats, FewSeats)
  | distract(FewSeats)
  | guard(FewSeats)
  | unlatch(FewSeats)

fn plan_of(choice: Choice, rename: fn(FewSeats) -> Seat) -> Plan {
  match choice {
    :sleep => :sleep
    :swap(first, second) => :swap(rename(first), rename(second))
    :distract(sign) => :visit(:distract, rename(sign))
    :guard(sign) => :visit(:guard, rename(sign))
    :unlatch(sign) => :visit(:unlatch, rename(sign))
  }
}

test "it doesn't matter who has which seat" (choices: [Choice; 6], seed: u32) {
  var moved = seats(6), rng = random.new(seed)
  rng.shuffle(edit moved)

  var moved_plans = List.filled(6, Plan.sleep)
  for seat, choice in choices {
    moved_plans[moved[seat]] = plan_of(choice, other => moved[other])
  }

  moved_outcomes = outcomes(moved_plans)

  for seat, outcome in outcomes(choices.map(choice => plan_of(choice, other => other))) {
    expect moved_outcomes[moved[seat]] == match outcome {
      :arrived(stall) => :arrived(moved[stall])
      :turned_away(stall) => :turned_away(moved[stall])
      else => outcome
    }
  }
}

test "settling an action again, once all are known, changes nothing" (choices: [Choice; 6]) {
  night = resolve(choices.map(choice => plan_of(choice, other => other)))
  for seat in night.sequence {
    if night.outcomes[seat] is not :tangled {
      expect settle(night.plans, night.outcomes, seat) == night.outcomes[seat]
    }
  }
}
