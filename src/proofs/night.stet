part of night

proof fn each_seat_once(sequence: [Seat], count: Int) {
  require 0 <= count <= max_seats, is_permutation(sequence, seats(count))
  claim sequence.size == count and every seat in sequence { seat < count }
  claim every seat in 0..count { sequence.has(seat) }
  claim every i in 0..count, j in 0..count {
    if i != j { sequence[i] != sequence[j] }
  }
}

// This is why `depends_on` is wide enough: an outcome only matters to the seats that depend on it.
proof fn settling_disturbs_nothing(
  plans: [Plan],
  outcomes: [Outcome],
  seat: Seat,
  outcome: Outcome,
) {
  require seat < plans.size <= max_seats, plans.size == outcomes.size
  require outcomes[seat] is :slept, is_due(plans, outcomes, seat, outcome)
  claim fits_the_night(plans, outcomes.with_item_at(seat, outcome), seat)
  claim every other: Seat {
    if other != seat
        and fits_the_night(plans, outcomes, other)
        and (outcomes[other] is :tangled or not depends_on(plans, other, seat)) {
      fits_the_night(plans, outcomes.with_item_at(seat, outcome), other)
    }
  }

  prove every other: Seat {
    if other != seat
        and fits_the_night(plans, outcomes, other)
        and (outcomes[other] is :tangled or not depends_on(plans, other, seat)) {
      fits_the_night(plans, outcomes.with_item_at(seat, outcome), other)
    }
  } by {
    stays_due(plans, outcomes, seat, outcome, other, outcomes[other])
  }
}

proof fn stays_due(
  plans: [Plan],
  outcomes: [Outcome],
  seat: Seat,
  outcome: Outcome,
  other: Seat,
  due: Outcome,
) {
  require seat < plans.size <= max_seats, plans.size == outcomes.size
  require outcomes[seat] is :slept, is_due(plans, outcomes, seat, outcome)
  require is_due(plans, outcomes, other, due), due is :tangled or not depends_on(plans, other, seat)
  require if other == seat { due == outcome }
  claim is_due(plans, outcomes.with_item_at(seat, outcome), other, due)

  if plans[other] is :visit(_, sign) and due is :arrived(stall) | :turned_away(stall) {
    leading_was_foreseen(plans, outcomes, sign, stall)
  }
}

proof fn leading_was_foreseen(plans: [Plan], outcomes: [Outcome], sign: Seat, stall: Seat) {
  require plans.size <= max_seats, leads_to(plans, outcomes, sign, stall)
  claim could_lead_to(plans, sign, stall)
}

proof fn any_swap_might_succeed(plans: [Plan], sign: Seat, stall: Seat) {
  claim might_hang(plans, sign, stall)
    == (sign == stall or any plan in plans { plan.moves(sign) == stall })

  none_succeed = Supposing { outcomes: [] }
  all_succeed = Supposing { outcomes: plans.map(_ => Outcome.swapped) }
  prove leads_to(plans, none_succeed.outcomes, sign, sign)
  prove if any plan in plans { plan.moves(sign) == stall } {
    leads_to(plans, all_succeed.outcomes, sign, stall)
  }
}

proof fn circles_have_neighbors(links: Links, seat: Seat) {
  claim if has_chain(links, seat, seat) {
    any other: Seat { links[seat][other] }
  }

  claim if has_chain(links, seat, seat) {
    any far: Seat, near: Seat { links[far][near] and links[near][seat] }
  }
}

// Nothing depends on an intruder, and only an intruder depends on a guard.
proof fn only_meddlers_are_depended_on_twice(plans: [Plan], seat: Seat) {
  require seat < plans.size
  claim every far: Seat, near: Seat {
    if depends_on(plans, far, near) and depends_on(plans, near, seat) {
      plans[seat] is :swap(_, _) | :visit(:distract, _)
    }
  }
}
