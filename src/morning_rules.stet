// What makes a report true, as its player would check it once they have heard the whole story. Only
// claims use these, so keep them apart from the code that they judge.
part of morning

// The player set out on this errand for this sign, and carried it out at the stall that had the
// sign.
spec fn ran_errand(night: Night, seat: Seat, errand: Errand, sign: Seat, stall: Seat) -> Bool {
  night.plans.get(seat) == :visit(errand, sign)
    and did(night.plans, night.outcomes, seat, errand, stall)
    and leads_to(night.plans, night.outcomes, sign, stall)
}

spec fn was_turned_away(night: Night, seat: Int, stall: Seat) -> Bool {
  night.plans.get(seat) is some(:visit(:unlatch, _))
    and night.outcomes.get(seat) == :turned_away(stall)
}

// A swap leaves footprints at both of its stalls, and an intruder does even if they are turned
// away.
spec fn left_footprints(night: Night, seat: Int, stall: Seat) -> Bool {
  match night.plans.get(seat) {
    some(:swap(first, second)) => has_swapped(night.plans, night.outcomes, seat, first, second)
      and (stall == first or stall == second)
    some(:visit(errand, _)) =>
      did(night.plans, night.outcomes, seat, errand, stall) or was_turned_away(night, seat, stall)
    some(:sleep) | none => false
  }
}

// Lists go by seat, so that they name nobody twice and can't give away who came first.
spec fn is_in_seat_order(list: [Seat]) -> Bool {
  every i in 0..list.size, j in 0..i { list[j] < list[i] }
}

// The report is about the player's own plan, and what it says is the truth and the whole truth.
pub spec fn is_true_report(night: Night, sides: [Side], seat: Seat, report: Report) -> Bool {
  plan = night.plans.get(seat) else return false
  outcome = night.outcomes.get(seat) else return false
  stall = match outcome {
    :arrived(place) | :turned_away(place) => place
    else => seat
  }

  count = night.plans.size
  match report {
    :slept => plan is :sleep
    :tangled => outcome is :tangled
    :distracted => outcome is :distracted and is_distracted(night.plans, night.outcomes, seat)
    :swapped(first, second) => plan == :swap(first, second) and outcome is :swapped
    :unlatched(sign) => ran_errand(night, seat, :unlatch, sign, stall)
    :turned_away(sign) => plan == :visit(:unlatch, sign)
      and was_turned_away(night, seat, stall)
      and is_guarded(night.plans, night.outcomes, stall)
    :guarded(sign, had_intruder) => ran_errand(night, seat, :guard, sign, stall)
      and had_intruder == any other in 0..count { was_turned_away(night, other, stall) }
    :chatted(sign) => ran_errand(night, seat, :distract, sign, stall)
    :followed(sign, stalls) => ran_errand(night, seat, :follow, sign, stall)
      and is_in_seat_order(stalls)
      and every place: Seat {
        stalls.has(place) == (place < count and left_footprints(night, stall, place))
      }
    :watched(sign, visitors) => ran_errand(night, seat, :watch, sign, stall)
      and is_in_seat_order(visitors)
      and every other: Seat {
        visitors.has(other) == (other != seat and left_footprints(night, other, stall))
      }
    :searched(sign, side) =>
      ran_errand(night, seat, :search, sign, stall) and sides.get(stall) == side
  }
}
