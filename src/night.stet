// The referee: it takes everyone's plans for a night, and settles what came of each.
//
// Every player has a stall with their name on its sign. An errand goes to whichever stall has the
// sign that it's aimed at, so a swap of signs redirects it.
part night_rules, proofs/night

import ./order { Links, Order, Seat, has_chain, max_seats, seats }

pub type Power = unlatch | guard | distract | swap | follow | watch | search

pub type Errand = Power where it != :swap

pub type Plan = sleep | swap(Seat, Seat) | visit(Errand, sign: Seat)

pub type Outcome =
  | slept
  | tangled  // It was part of a circle.
  | distracted
  | swapped
  | arrived(stall: Seat)
  | turned_away(stall: Seat)  // It was to unlatch a stall that had a guard.

// Both lists have an item for each seat, and `sequence` is the order in which they were settled.
pub type Night {
  pub readonly plans: List<Plan>,
  pub readonly outcomes: List<Outcome>,
  pub readonly sequence: List<Seat>,
  pub readonly order: Order,
}
  claim @plans.size <= max_seats and @outcomes.size == @plans.size
  claim is_settled(@plans, @outcomes)

pub fn Plan.power(self) -> Power? {
  claim if self is :visit(errand, _) { result == errand }
  claim if self is :swap(_, _) { result == :swap }

  match self {
    :sleep => none
    :swap(_, _) => :swap
    :visit(errand, _) => errand
  }
}

// Returns the signs that the plan names, wherever they turn out to hang.
pub fn Plan.signs(self) -> List<Seat> {
  match self {
    :sleep => []
    :swap(first, second) => [first, second]
    :visit(_, sign) => [sign]
  }
}

// Returns true if the plan names no sign beyond those of this many players.
pub fn Plan.stays_within(self, player_count: Int) -> Bool {
  match self {
    :sleep => true
    :swap(first, second) => first < player_count and second < player_count
    :visit(_, sign) => sign < player_count
  }
}

// Returns where a plan would hang a sign, or none if it would leave that sign alone.
pub fn Plan.moves(self, sign: Seat) -> Seat? {
  :swap(first, second) = self else return none
  if sign == first { second } else if sign == second { first } else { none }
}

// Words a plan as a verb, as in "guard Ann's stall". `names` has each seat's player.
pub fn Plan.describe(self, names: [Text]) -> Text {
  match self {
    :sleep => "sleep"
    :swap(first, second) => "swap the signs of {names[first]} and {names[second]}"
    :visit(errand, sign) => match errand {
      :distract | :follow => "{errand.name} {names[sign]}"
      else => "{errand.name} {names[sign]}'s stall"
    }
  }
}

// Returns true if an errand to this sign could end at this stall, whichever swaps succeed.
fn could_lead_to(plans: [Plan], sign: Seat, stall: Seat) -> Bool {
  claim result == might_hang(plans, sign, stall)

  proof any_swap_might_succeed(plans, sign, stall)
  sign == stall or plans.any(plan => plan.moves(sign) == stall)
}

fn could_distract(plans: [Plan], plan: Plan, seat: Seat) -> Bool {
  plan is :visit(:distract, sign) and could_lead_to(plans, sign, seat)
}

fn could_turn_away(plans: [Plan], guard: Plan, intruder: Plan) -> Bool {
  :visit(:guard, guarded) = guard else return false
  :visit(:unlatch, wanted) = intruder else return false
  seats(max_seats)
    .any(stall => could_lead_to(plans, guarded, stall) and could_lead_to(plans, wanted, stall))
}

fn could_redirect(swap: Plan, plan: Plan) -> Bool {
  match plan {
    :sleep => false
    :swap(first, second) => swap.moves(first) is not none or swap.moves(second) is not none
    :visit(_, sign) => swap.moves(sign) is not none
  }
}

// Returns true if the other seat's action could block or redirect this seat's.
pub fn depends_on(plans: [Plan], seat: Seat, other: Seat) -> Bool {
  claim result == (could_block(plans, other, seat) or could_misdirect(plans, other, seat))

  if seat == other or seat >= plans.size or other >= plans.size { return false }
  if plans[seat] is :sleep { return false }
  could_distract(plans, plans[other], seat)
    or could_turn_away(plans, plans[other], plans[seat])
    or could_redirect(plans[other], plans[seat])
}

fn links_of(plans: [Plan]) -> Links {
  claim every seat: Seat, other: Seat { result[seat][other] == depends_on(plans, seat, other) }

  var links = [[false; max_seats]; max_seats]
  for seat in 0..max_seats {
    for other in 0..max_seats { links[seat][other] = depends_on(plans, seat, other) }
  }

  links
}

// Each seat has one plan, so nothing here can tell who handed theirs in first.
pub fn resolve(plans: [Plan]) -> Night {
  require plans.size <= max_seats
  claim result.plans == plans and result.outcomes.size == plans.size

  // Every action is settled once, and after all that it depends on, unless the two share a circle.
  claim is_permutation(result.sequence, seats(plans.size))
  claim every i, seat in result.sequence {
    every j, other in result.sequence {
      if depends_on(plans, seat, other) and not has_chain(links_of(plans), other, seat) { j < i }
    }
  }

  // An action is tangled exactly when a chain of dependence leads from it back to itself.
  claim every seat in 0..plans.size {
    (result.outcomes[seat] is :tangled) == has_chain(links_of(plans), seat, seat)
  }

  // No action was settled too early: each agrees with how the whole night turned out.
  claim every seat in 0..plans.size { fits_the_night(plans, result.outcomes, seat) }

  order = Order(links_of(plans))
  sequence = order.sequence(plans.size)

  // Until its turn comes, an action affects nothing, just as if its player slept.
  var outcomes = List.filled(plans.size, Outcome.slept)
  for turn, seat in sequence {
    invariant every i in turn..sequence.size { outcomes[sequence[i]] is :slept }
    invariant every i in 0..turn { fits_the_night(plans, outcomes, sequence[i]) }
    invariant every i in 0..turn {
      (outcomes[sequence[i]] is :tangled) == order.is_in_circle(sequence[i])
    }

    invariant every other in 0..plans.size {
      if outcomes[other] is :swapped { plans[other] is :swap(_, _) }
    }

    outcome = if order.is_in_circle(seat) { :tangled } else { settle(plans, outcomes, seat) }
    proof settling_disturbs_nothing(plans, outcomes, seat, outcome)
    outcomes[seat] = outcome
  }

  Night { plans, outcomes, sequence, order }
}

fn settle(plans: [Plan], outcomes: [Outcome], seat: Seat) -> Outcome {
  require seat < plans.size <= max_seats, outcomes.size == plans.size
  claim result is not :tangled and is_due(plans, outcomes, seat, result)

  is_waylaid = doers(plans, outcomes, :distract, seat).any(other => other != seat)
  match plans[seat] {
    :sleep => :slept
    _ if is_waylaid => :distracted
    :swap(_, _) => :swapped
    :visit(errand, sign) => {
      stall = stall_with(plans, outcomes, sign)
      is_stopped = errand == :unlatch and not doers(plans, outcomes, :guard, stall).is_empty()
      if is_stopped { :turned_away(stall) } else { :arrived(stall) }
    }
  }
}

// Two swaps of one sign are a circle, so at most one swap has moved it.
fn stall_with(plans: [Plan], outcomes: [Outcome], sign: Seat) -> Seat {
  require outcomes.size == plans.size
  claim leads_to(plans, outcomes, sign, result)

  for seat, plan in plans {
    if outcomes[seat] is :swapped and plan.moves(sign) is some(stall) { return stall }
  }

  sign
}

// Returns the players who carried out this errand at this stall.
fn doers(plans: [Plan], outcomes: [Outcome], errand: Errand, stall: Seat) -> List<Seat> {
  require plans.size <= max_seats, outcomes.size == plans.size

  seats(plans.size).filter(
    seat => plans[seat] is :visit(planned, _)
      and planned == errand
      and outcomes[seat] == :arrived(stall)
  )
}

pub fn Night.doers(self, errand: Errand, stall: Seat) -> List<Seat> {
  doers(@plans, @outcomes, errand, stall)
}

// Returns the stalls whose ponies were let out.
pub fn Night.opened_stalls(self) -> List<Seat> {
  claim every stall: Seat {
    result.has(stall) == (stall < @plans.size and is_unlatched(@plans, @outcomes, stall))
  }

  seats(@plans.size).filter(stall => not @doers(:unlatch, stall).is_empty())
}
