part of night

// This is why `depends_on` is wide enough: an outcome only matters to the seats that depend on it.
proof fn settling_disturbs_nothing(
  plans: [Plan],
  outcomes: [Outcome],
  seat: Seat,
  outcome: Outcome,
) {
  require seat < plans.size <= max_seats, plans.size == outcomes.size
  require outcomes[seat] is :slept, is_due(plans, outcomes, seat, outcome)
  claim fits_the_night(plans, outcomes.with_item_at(seat, outcome), seat)
  claim every other: Seat {
    if other != seat
        and fits_the_night(plans, outcomes, other)
        and (outcomes[other] is :tangled or not depends_on(plans, other, seat)) {
      fits_the_night(plans, outcomes.with_item_at(seat, outcome), other)
    }
  }
}

proof fn any_swap_might_succeed(plans: [Plan], sign: Seat, stall: Seat) {
  claim might_hang(plans, sign, stall)
    == (sign == stall or any plan in plans { plan.moves(sign) == stall })

  none_succeed = Supposing { outcomes: [] }
  all_succeed = Supposing { outcomes: plans.map(_ => Outcome.swapped) }
  prove leads_to(plans, none_succeed.outcomes, sign, sign)
  prove if any plan in plans { plan.moves(sign) == stall } {
    leads_to(plans, all_succeed.outcomes, sign, stall)
  }
}

proof fn circles_have_neighbors(links: Links, seat: Seat) {
  claim if has_chain(links, seat, seat) {
    any other: Seat { links[seat][other] }
  }

  claim if has_chain(links, seat, seat) {
    any far: Seat, near: Seat { links[far][near] and links[near][seat] }
  }
}

// Nothing depends on an intruder, and only an intruder depends on a guard.
proof fn only_meddlers_are_depended_on_twice(plans: [Plan], seat: Seat) {
  require seat < plans.size
  claim every far: Seat, near: Seat {
    if depends_on(plans, far, near) and depends_on(plans, near, seat) {
      plans[seat] is :swap(_, _) | :visit(:distract, _)
    }
  }
}
