// Lemmas for the claim that a power is offered exactly when some plan with it would be accepted.
part of game

proof fn limits_are_read_rightly(game: Game, seat: Seat, plan: Plan, power: Power) {
  require seat < game.players.size, plan.power() == power

  spec limits = limits_for(game.players, seat, power)
  spec past = game.past_plans(seat)
  claim keeps_to_limits(game.players, game.rounds, seat, plan)
    == (limits.obstacle(power, past) is none and every sign: Seat {
      not (is_named(plan, sign) and limits.stale_signs(power, past).has(sign))
    })
}

proof fn some_plan_needs_new_signs(game: Game, seat: Seat, power: Power, signs: [Seat]) {
  require seat < game.players.size
  require every i in 0..signs.size, j in 0..i { signs[j] < signs[i] }
  require every sign: Seat {
    signs.has(sign)
      == (is_in_play(game.players, sign) and (sign != seat or power is :swap | :watch))
  }

  spec limits = limits_for(game.players, seat, power)
  spec past = game.past_plans(seat)
  spec fresh = signs.filter(sign => not limits.stale_signs(power, past).has(sign))
  spec is_enough = fresh.size >= if power == :swap { 2 } else { 1 }
  claim (limits.obstacle(power, past) is none and is_enough) == any plan: Plan {
    plan.power() == power
      and is_well_aimed(game.players, seat, plan)
      and keeps_to_limits(game.players, game.rounds, seat, plan)
  }

  if limits.obstacle(power, past) is none and is_enough {
    // The first names that are new make a plan that would do.
    example: Plan = if power == :swap { :swap(fresh[0], fresh[1]) } else { :visit(power, fresh[0]) }
    limits_are_read_rightly(game, seat, example, power)
  } else {
    // Either the power is barred tonight, or every plan needs a name that's stale.
    prove every plan: Plan {
      if plan.power() == power and is_well_aimed(game.players, seat, plan) {
        not keeps_to_limits(game.players, game.rounds, seat, plan)
      }
    }
  }
}
