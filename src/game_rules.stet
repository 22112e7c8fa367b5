// A match's rules, as README.md gives them. Only claims use these, so keep them apart from the code
// that they judge.
part of game

pub spec fn is_night_of(night: Night, player_count: Int) -> Bool {
  night.plans.size == player_count and every plan in night.plans { plan.stays_within(player_count) }
}

// Nobody's name or role changes, nobody who is out comes back, and no night is rewritten.
pub spec fn keeps_the_past(before: Game, after: Game) -> Bool {
  if after.players.size != before.players.size or after.rounds.size < before.rounds.size {
    return false
  }

  keeps_players = every seat, was in before.players {
    after.players[seat].name == was.name
      and after.players[seat].role == was.role
      and (was.is_in or not after.players[seat].is_in)
  }

  keeps_players and every at, was in before.rounds {
    after.rounds[at].night == was.night
      and after.rounds[at].seats_in_play == was.seats_in_play
      and after.rounds[at].quitters == was.quitters
  }
}

// A plan that has been handed in stands until the night is settled, and is the one that's recorded.
pub spec fn keeps_the_plans(before: Game, after: Game) -> Bool {
  every seat, plan in before.plans {
    plan is none or match after.rounds.get(before.rounds.size) {
      some(round) => round.night.plans.get(seat) == plan
      none => seat < after.plans.size and after.plans[seat] == plan
    }
  }
}

pub spec fn is_staying(player: Player) -> Bool { player.is_in and not player.has_quit }

// The list has each player who was in and had quit, once and in order, unless they lost their pony
// or the vote.
pub spec fn lists_the_quitters(before: [Player], has_lost: fn(Seat) -> Bool, list: [Seat]) -> Bool {
  is_in_order = every i in 0..list.size, j in 0..i { list[j] < list[i] }
  is_in_order and every seat: Seat {
    list.has(seat)
      == (before.get(seat) is some(was) and was.is_in and was.has_quit and not has_lost(seat))
  }
}

spec fn is_active_culprit(players: [Player], seat: Int) -> Bool {
  players.get(seat) is some(player) and player.is_in and player.role.side == :culprit
}

// A player has their role's powers, and the first culprit who is in may unlatch if none of them
// can.
pub spec fn may_use(players: [Player], seat: Int, power: Power) -> Bool {
  player = players.get(seat) else return false
  is_heir = is_active_culprit(players, seat) and every other, rival in players {
    if is_active_culprit(players, other) { seat <= other and not rival.role.powers.has(:unlatch) }
  }

  player.role.powers.has(power) or (power == :unlatch and is_heir)
}

pub spec fn standing_plan(game: Game, seat: Seat) -> Plan? { try game.plans.get(seat) }

// A power has the limits that the player's role gives it. Inherited unlatching has those of the
// first culprit who was dealt it.
pub spec fn limits_for(players: [Player], seat: Int, power: Power) -> Limits {
  player = players.get(seat) else return unlimited
  if player.role.powers.has(power) or power != :unlatch { return player.role.limits_on(power) }
  match players.find_where(other => other.role.side == :culprit and other.role.powers.has(power)) {
    some(first) => players[first].role.limits_on(power)
    none => unlimited
  }
}

spec fn is_named(plan: Plan, sign: Seat) -> Bool {
  (plan is :visit(_, named) and named == sign)
    or (plan is :swap(first, second) and (first == sign or second == sign))
}

pub spec fn plan_in(round: Round, seat: Seat) -> Plan { round.night.plans.get(seat) else :sleep }

// The plan is for the night after these rounds.
spec fn keeps_to_limits(players: [Player], rounds: [Round], seat: Seat, plan: Plan) -> Bool {
  power = plan.power() else return true
  limits = limits_for(players, seat, power)
  used = rounds.count(round => plan_in(round, seat).power() == power)
  before: Plan = if rounds.last() is some(round) { plan_in(round, seat) } else { :sleep }
  is_repeat = before.power() == power
  has_new_names = every sign: Seat { not (is_named(plan, sign) and is_named(before, sign)) }
  (if limits.from is some(night) { rounds.size + 1 >= night })
    and (if limits.uses is some(most) { used + 1 <= most })
    and (if limits.rests { not is_repeat })
    and (if limits.roams and is_repeat { has_new_names })
}

spec fn is_within_uses(
  players: [Player],
  rounds: [Round],
  plans: [Plan?],
  seat: Seat,
  power: Power,
) -> Bool {
  most = limits_for(players, seat, power).uses else return true
  is_using_it = plans.get(seat) is some(some(plan)) and plan.power() == power
  rounds.count(round => plan_in(round, seat).power() == power) + (if is_using_it { 1 } else { 0 })
    <= most
}

spec fn is_in_play(players: [Player], seat: Seat) -> Bool {
  players.get(seat) is some(player) and player.is_in
}

// The plan names only players who are in, and none that its power never may.
spec fn is_well_aimed(players: [Player], seat: Seat, plan: Plan) -> Bool {
  match plan {
    :sleep => true
    :swap(first, second) =>
      is_in_play(players, first) and is_in_play(players, second) and first != second
    :visit(errand, sign) => is_in_play(players, sign) and (sign != seat or errand == :watch)
  }
}

pub spec fn is_fair_plan(game: Game, seat: Seat, plan: Plan) -> Bool {
  player = game.players.get(seat) else return false
  if not keeps_to_limits(game.players, game.rounds, seat, plan) { return false }
  game.phase is :night and player.is_in and standing_plan(game, seat) is none and match plan {
    :sleep => true
    :swap(first, second) => may_use(game.players, seat, :swap) and first != second
    :visit(errand, sign) =>
      may_use(game.players, seat, errand) and (sign != seat or errand == :watch)
  }
}

// The player is in, could still move, and hasn't.
pub spec fn has_a_move_to_make(game: Game, seat: Seat) -> Bool {
  player = game.players.get(seat) else return false
  has_moved = game.plans[seat] is not none or game.ballots[seat] is not none
  player.is_in and game.phase is not :over(_) and not has_moved
}

// The honest win when no culprit is left, and the culprits when they are as many as the honest.
pub spec fn is_due_phase(players: [Player], if_undecided: Phase, phase: Phase) -> Bool {
  culprits = players.count(player => player.is_in and player.role.side == :culprit)
  honest = players.count(player => player.is_in and player.role.side == :honest)
  if culprits == 0 { return phase == :over(:honest_win) }
  if culprits >= honest { return phase == :over(:culprits_win) }
  phase == if_undecided
}

spec fn put_nobody_out(round: Round) -> Bool {
  night = round.night
  has_quitter = round.quitters.size > 0 or (round.day is some(day) and day.quitters.size > 0)
  not has_quitter and round.day?.sent_home is none and every stall: Seat {
    not (stall < night.plans.size and is_unlatched(night.plans, night.outcomes, stall))
  }
}

spec fn counts_towards_a_draw(players: [Player], night: Int) -> Bool {
  any player in players {
    player.role.side == :culprit
      and player.role.powers.has(:unlatch)
      and (if player.role.limits_on(:unlatch).from is some(first) { night >= first })
  }
}

// The last three rounds all count, and all were quiet.
pub spec fn is_drawn(players: [Player], rounds: [Round]) -> Bool {
  rounds.size >= 3 and every at in rounds.size - 3..rounds.size {
    put_nobody_out(rounds[at]) and counts_towards_a_draw(players, at + 1)
  }
}

// For as long as a culprit is in, some culprit who is in may unlatch.
pub proof fn ponies_stay_at_risk(players: [Player]) {
  claim if any seat in 0..players.size { is_active_culprit(players, seat) } {
    any seat in 0..players.size {
      is_active_culprit(players, seat) and may_use(players, seat, :unlatch)
    }
  }
}

// If no role has limits, they refuse no plan, and every round counts towards a draw.
pub proof fn no_limits_change_nothing(players: [Player], rounds: [Round], seat: Seat, plan: Plan) {
  require every player in players { player.role.limits.is_empty() }
  require any player in players {
    player.role.side == :culprit and player.role.powers.has(:unlatch)
  }

  claim keeps_to_limits(players, rounds, seat, plan)
  claim counts_towards_a_draw(players, rounds.size)
}
