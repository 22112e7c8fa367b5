// Proves that what the referee says to a player, or to everyone, can't depend on a secret. Each
// proof words two matches that differ only in their secrets, and finds the words the same. Nothing
// calls this code.
import ./game { Day, Game, Player, Round, limits_for, may_use, plan_in, standing_plan }
import ./limits { unlimited }
import ./narrator
import ./night { Plan, Power }
import ./order { Seat }

// What everyone knows. Tonight's plans, the past nights and the roles of those who are in may
// differ.
spec fn look_alike(a: Game, b: Game) -> Bool {
  if a.phase != b.phase or a.rounds.size != b.rounds.size or a.players.size != b.players.size {
    return false
  }

  every seat, player in a.players {
    twin = b.players[seat]
    twin.name == player.name
      and twin.is_in == player.is_in
      and twin.has_quit == player.has_quit
      and (player.is_in or twin.role == player.role)
  }
}

spec fn has_unlatcher(game: Game) -> Bool {
  any player in game.players {
    player.is_in and player.role.side == :culprit and player.role.powers.has(:unlatch)
  }
}

// A player also knows their own role. A culprit knows who the others are, and whether any can
// unlatch.
spec fn look_alike_to(a: Game, b: Game, viewer: Seat) -> Bool {
  if not look_alike(a, b) or viewer >= a.players.size { return false }
  role = a.players[viewer].role
  has_same_sides = every seat, player in a.players { b.players[seat].role.side == player.role.side }
  b.players[viewer].role == role
    and (role.side == :honest or (has_same_sides and has_unlatcher(a) == has_unlatcher(b)))
}

// A player who has a limited power knows their own plans too. How those turned out may still
// differ.
spec fn share_own_plans(a: Game, b: Game, viewer: Seat) -> Bool {
  has_no_limits = every power: Power {
    if may_use(a.players, viewer, power) { limits_for(a.players, viewer, power) == unlimited }
  }

  has_no_limits
    or (standing_plan(a, viewer) == standing_plan(b, viewer)
      and a.rounds.size == b.rounds.size
      and every at, round in a.rounds { plan_in(round, viewer) == plan_in(b.rounds[at], viewer) })
}

proof fn same_seats_are_in_play(a: Game, b: Game) {
  require look_alike(a, b)
  claim a.seats_in_play() == b.seats_in_play()
}

proof fn own_past_is_known(a: Game, b: Game, viewer: Seat, power: Power) {
  require look_alike(a, b), share_own_plans(a, b, viewer), may_use(a.players, viewer, power)
  claim limits_for(a.players, viewer, power) == unlimited
    or a.past_plans(viewer) == b.past_plans(viewer)
}

// An heir's limits give nothing away, since all who were dealt unlatching are out and unmasked.
proof fn limits_are_known(a: Game, b: Game, viewer: Seat, power: Power) {
  require look_alike_to(a, b, viewer), may_use(a.players, viewer, power)
  claim limits_for(a.players, viewer, power) == limits_for(b.players, viewer, power)
}

// What my limits let me do tonight goes by my own plans alone.
pub proof fn limits_keep_secrets(a: Game, b: Game, viewer: Seat, power: Power) {
  require look_alike_to(a, b, viewer), share_own_plans(a, b, viewer)
  require may_use(a.players, viewer, power)
  claim a.allowance(viewer, power) == b.allowance(viewer, power)

  limits_are_known(a, b, viewer, power)
  same_seats_are_in_play(a, b)
  own_past_is_known(a, b, viewer, power)
}

pub proof fn role_keeps_secrets(a: Game, b: Game, viewer: Seat) {
  require look_alike_to(a, b, viewer)
  claim narrator.secret_role(a, viewer) == narrator.secret_role(b, viewer)
}

proof fn allowances_keep_secrets(a: Game, b: Game, viewer: Seat) {
  require look_alike_to(a, b, viewer), share_own_plans(a, b, viewer)
  claim if a.allowances(viewer) returns a_list and b.allowances(viewer) returns b_list {
    a_list == b_list
  }

  prove a.powers_of(viewer) == b.powers_of(viewer)
  prove every power in a.powers_of(viewer) {
    a.allowance(viewer, power) == b.allowance(viewer, power)
  } by {
    limits_keep_secrets(a, b, viewer, power)
  }
}

pub proof fn prompt_keeps_secrets(a: Game, b: Game, viewer: Seat) {
  require look_alike_to(a, b, viewer), standing_plan(a, viewer) == standing_plan(b, viewer)
  require share_own_plans(a, b, viewer)
  claim if narrator.prompt(a, viewer) returns a_text and narrator.prompt(b, viewer) returns b_text {
    a_text == b_text
  }

  prove a.names() == b.names()

  same_seats_are_in_play(a, b)
  allowances_keep_secrets(a, b, viewer)
}

// The news says whose ponies got out and who has quit, and nothing else of the night.
pub proof fn dawn_keeps_secrets(a: Game, b: Game, a_round: Round, b_round: Round) {
  require look_alike(a, b), a_round.night.opened_stalls() == b_round.night.opened_stalls()
  require every stall in a_round.night.opened_stalls() {
    stall < a.players.size and not a.players[stall].is_in
  }

  require a_round.quitters == b_round.quitters
  require every seat in a_round.quitters { seat < a.players.size and not a.players[seat].is_in }
  claim if narrator.dawn(a, a_round) returns a_news and narrator.dawn(b, b_round) returns b_news {
    a_news == b_news
  }
}

pub proof fn dusk_keeps_secrets(a: Game, b: Game, day: Day) {
  require look_alike(a, b), day.ballots.size == a.players.size
  require every ballot in day.ballots {
    if ballot is some(:against(seat)) { seat < a.players.size }
  }

  require every seat in day.abstainers { seat < a.players.size }
  require if day.sent_home is some(seat) { seat < a.players.size and not a.players[seat].is_in }
  require every seat in day.quitters { seat < a.players.size and not a.players[seat].is_in }
  claim if narrator.dusk(a, day) returns a_news and narrator.dusk(b, day) returns b_news {
    a_news == b_news
  }
}

pub proof fn recap_keeps_secrets(a: Game, b: Game) {
  require look_alike(a, b)
  claim narrator.recap(a) == narrator.recap(b)
}

fn reply_to(game: Game, seat: Seat, plan: Plan) -> Text {
  var draft = game
  draft.hand_in(seat, plan) catch refused { return refused.reason }
  plan.describe(draft.names())
}

// Nothing can be learned by trying plans, to see which are refused, except one's own plans.
pub proof fn refusals_keep_secrets(a: Game, b: Game, viewer: Seat, plan: Plan) {
  require look_alike_to(a, b, viewer), standing_plan(a, viewer) == standing_plan(b, viewer)
  require share_own_plans(a, b, viewer)
  claim reply_to(a, viewer, plan) == reply_to(b, viewer, plan)

  prove a.names() == b.names()

  if plan.power() is some(power) and may_use(a.players, viewer, power) {
    limits_are_known(a, b, viewer, power)
    own_past_is_known(a, b, viewer, power)
  }
}
