// The night's rules as a player would check them afterward, with every outcome in view and no
// thought for the order. Only claims use these, so keep them apart from the code that they judge.
part of night

pub spec fn did(
  plans: [Plan],
  outcomes: [Outcome],
  seat: Int,
  errand: Errand,
  stall: Seat,
) -> Bool {
  if not (0 <= seat < plans.size and seat < outcomes.size) { return false }
  plans[seat] is :visit(planned, _) and planned == errand and outcomes[seat] == :arrived(stall)
}

pub spec fn is_distracted(plans: [Plan], outcomes: [Outcome], seat: Seat) -> Bool {
  any other in 0..plans.size {
    other != seat and did(plans, outcomes, other, :distract, seat)
  }
}

pub spec fn is_guarded(plans: [Plan], outcomes: [Outcome], stall: Seat) -> Bool {
  any seat in 0..plans.size { did(plans, outcomes, seat, :guard, stall) }
}

pub spec fn is_unlatched(plans: [Plan], outcomes: [Outcome], stall: Seat) -> Bool {
  any seat in 0..plans.size { did(plans, outcomes, seat, :unlatch, stall) }
}

pub spec fn has_swapped(plans: [Plan], outcomes: [Outcome], seat: Int, a: Seat, b: Seat) -> Bool {
  if not (0 <= seat < plans.size and seat < outcomes.size) { return false }
  outcomes[seat] is :swapped and (plans[seat] == :swap(a, b) or plans[seat] == :swap(b, a))
}

// The sign hangs on that stall.
pub spec fn leads_to(plans: [Plan], outcomes: [Outcome], sign: Seat, stall: Seat) -> Bool {
  was_moved_there = any seat in 0..plans.size { has_swapped(plans, outcomes, seat, sign, stall) }
  was_left_alone = every seat in 0..plans.size, other: Seat {
    not has_swapped(plans, outcomes, seat, sign, other)
  }

  was_moved_there or (was_left_alone and stall == sign)
}

// The seat deserves this outcome, given what came of the other plans. A circle has its own claim.
pub spec fn is_due(plans: [Plan], outcomes: [Outcome], seat: Seat, outcome: Outcome) -> Bool {
  plan = plans.get(seat) else return false
  is_free = not is_distracted(plans, outcomes, seat)
  match outcome {
    :tangled => true
    :slept => plan is :sleep
    :distracted => plan is not :sleep and not is_free
    :swapped => plan is :swap(_, _) and is_free
    :arrived(stall) => {
      :visit(errand, sign) = plan else return false
      is_stopped = errand == :unlatch and is_guarded(plans, outcomes, stall)
      is_free and leads_to(plans, outcomes, sign, stall) and not is_stopped
    }
    :turned_away(stall) => {
      :visit(:unlatch, sign) = plan else return false
      is_free and leads_to(plans, outcomes, sign, stall) and is_guarded(plans, outcomes, stall)
    }
  }
}

pub spec fn fits_the_night(plans: [Plan], outcomes: [Outcome], seat: Seat) -> Bool {
  seat < outcomes.size and is_due(plans, outcomes, seat, outcomes[seat])
}

pub spec fn is_settled(plans: [Plan], outcomes: [Outcome]) -> Bool {
  opaque

  every seat in 0..min(plans.size, max_seats) { fits_the_night(plans, outcomes, seat) }
}

// What "could block or redirect" means. It's judged from the plans as they were handed in, so any
// of the swaps might succeed or fail.
pub spec data Supposing { outcomes: List<Outcome> }

// On some way that the night might go, the sign hangs on that stall.
pub spec fn might_hang(plans: [Plan], sign: Seat, stall: Seat) -> Bool {
  opaque

  any night: Supposing { leads_to(plans, night.outcomes, sign, stall) }
}

pub spec fn might_reach(plans: [Plan], seat: Seat, errand: Errand, stall: Seat) -> Bool {
  plans.get(seat) is some(:visit(planned, sign))
    and planned == errand
    and might_hang(plans, sign, stall)
}

// A distraction could block anyone awake whose stall it might reach. A guard could block an
// intruder if there's a stall that each of them might reach.
pub spec fn could_block(plans: [Plan], blocker: Seat, seat: Seat) -> Bool {
  is_awake = plans.get(seat) is some(plan) and plan is not :sleep
  might_meet = any stall: Seat {
    might_reach(plans, blocker, :guard, stall) and might_reach(plans, seat, :unlatch, stall)
  }

  blocker != seat and is_awake and (might_reach(plans, blocker, :distract, seat) or might_meet)
}

pub spec fn goes_by(plan: Plan, sign: Seat) -> Bool {
  match plan {
    :sleep => false
    :swap(first, second) => sign == first or sign == second
    :visit(_, aim) => sign == aim
  }
}

// A swap could redirect any other action that goes by one of its two signs, even another swap.
pub spec fn could_misdirect(plans: [Plan], swapper: Seat, seat: Seat) -> Bool {
  some(:swap(first, second)) = plans.get(swapper) else return false
  plan = plans.get(seat) else return false
  swapper != seat and (goes_by(plan, first) or goes_by(plan, second))
}

// These are the harms that must never happen, whatever the rules above say.
pub proof fn ponies_are_safe(plans: [Plan], stall: Seat) {
  require plans.size <= max_seats

  // A pony that got out had nobody guarding it, and somebody meant to let a pony out.
  claim if resolve(plans).opened_stalls().has(stall) {
    not is_guarded(plans, resolve(plans).outcomes, stall)
      and any plan in plans { plan is :visit(:unlatch, _) }
  }
}

pub proof fn no_sign_moves_twice(plans: [Plan], first: Seat, second: Seat, sign: Seat) {
  require first < second < plans.size <= max_seats
  require plans[first].moves(sign) is not none, plans[second].moves(sign) is not none

  claim resolve(plans).outcomes[first] is :tangled and resolve(plans).outcomes[second] is :tangled

  prove Order(links_of(plans)).share_a_circle(first, second)
}

// Nobody's night is wasted on a circle that they had no part in.
pub proof fn only_meddlers_are_tangled(plans: [Plan], seat: Seat) {
  require seat < plans.size <= max_seats

  // Guarding, unlatching and finding things out are never tangled, and nor is sleep.
  claim if resolve(plans).outcomes[seat] is :tangled {
    plans[seat] is :swap(_, _) | :visit(:distract, _)
  }

  // If no sign is meddled with, it takes someone who set out to distract this very player.
  claim if resolve(plans).outcomes[seat] is :tangled
      and not plans.any(plan => plan is :swap(_, _)) {
    plans.has(:visit(:distract, seat))
  }

  circles_have_neighbors(links_of(plans), seat)

  // This is why a guard or an intruder can't close a circle.
  only_meddlers_are_depended_on_twice(plans, seat)
}

pub proof fn mutual_distraction_fails(plans: [Plan], first: Seat, second: Seat) {
  require first < second < plans.size <= max_seats
  require plans[first] == :visit(:distract, second), plans[second] == :visit(:distract, first)

  claim resolve(plans).outcomes[first] is :tangled and resolve(plans).outcomes[second] is :tangled

  prove Order(links_of(plans)).share_a_circle(first, second)
}
