// One match: its nights and days, who is still in, and who wins.
part game_rules, proofs/game

import ./cast { Role, Side }
import ./limits { Allowance, Limits, unlimited }
import ./night { Night, Plan, Power, is_unlatched }
import ./order { Seat, max_seats, seats }
import ./vote { Ballot, beats_every_rival }
import ./words { refusal }

// A match is drawn once this many rounds in a row have put nobody out.
pub const max_quiet_rounds = 3

// A player who quits is still in until that night or day ends.
pub data Player { name: Text, role: Role, is_in: Bool = true, has_quit: Bool = false }

pub fn Player.is_culprit_in_play(self) -> Bool { @is_in and @role.side == :culprit }

pub type Ending = honest_win | culprits_win | draw

pub type Phase = night | day | over(Ending)

// A night and the day after it. `seats_in_play` is as the night began, `quitters` has those who
// went out at dawn just because they had quit, and `day` is none until the votes are counted.
pub data Round { seats_in_play: List<Seat>, night: Night, quitters: List<Seat>, day: Day? = none }

// `ballots` has an item for each seat, which is none for a player who didn't vote. Of those,
// `abstainers` has the ones who were in and hadn't quit. `quitters` is as in a Round, but at dusk.
pub data Day {
  ballots: List<Ballot?>,
  abstainers: List<Seat>,
  sent_home: Seat?,
  quitters: List<Seat>,
}

pub type Game {
  pub readonly players: List<Player>,
  pub readonly phase: Phase = :night,
  pub readonly rounds: List<Round> = [],
  pub readonly ballots: List<Ballot?>,  // Today's, by seat.
  plans: List<Plan?>,                   // Tonight's, by seat.
}
  claim @players.size <= max_seats and @plans.size == @players.size == @ballots.size
  // Those who are out have no say, by night or by day.
  claim every seat, player in @players {
    player.is_in or (@plans[seat] is none and @ballots[seat] is none)
  }
  // No plan or vote is carried over.
  claim @phase is :night or every plan in @plans { plan is none }
  claim @phase is :day or every ballot in @ballots { ballot is none }
  // Every night, past or to come, is about these players.
  claim every plan in @plans { (plan else :sleep).stays_within(@players.size) }
  claim every round in @rounds { is_night_of(round.night, @players.size) }
  // Nobody gets more of a power than the host allowed, counting tonight's plan.
  claim every seat: Seat, power: Power { is_within_uses(@players, @rounds, @plans, seat, power) }
  claim every method { keeps_the_past(old self, self) }
  claim every method { keeps_the_plans(old self, self) }
  claim every method except [quit] {
    every seat, was in old @players { @players[seat].has_quit == was.has_quit }
  }

// Players are seated by name, so that nothing depends on who joined first.
pub fn Game.new(names: [Text], roles: [Role]) -> Game {
  require names.size == roles.size, names.size <= max_seats
  claim every name in names {
    any player in result.players { player.name == name }
  }

  // Each role that was dealt goes to one player, and everyone starts the first night.
  claim result.players.size == roles.size
    and every seat, player in result.players { player.role == roles[seat] and player.is_in }

  claim result.phase is :night and result.rounds.is_empty()
  claim every player in result.players { names.has(player.name) and not player.has_quit }

  var players = List<Player>()
  for seat, name in names.sorted() { players.push(Player { name, role: roles[seat] }) }
  Game { players, ballots: List.filled(names.size, none), plans: List.filled(names.size, none) }
}

pub fn Game.names(self) -> List<Text> {
  claim result.size == @players.size
    and every seat, player in @players { result[seat] == player.name }

  @players.map(player => player.name)
}

pub fn Game.sides(self) -> List<Side> {
  claim result.size == @players.size
    and every seat, player in @players { result[seat] == player.role.side }

  @players.map(player => player.role.side)
}

pub fn Game.seat_of(self, name: Str) -> Seat? {
  Seat(try @players.find_where(player => player.name == name))
}

pub fn Game.seats_in_play(self) -> List<Seat> {
  claim every seat: Seat {
    result.has(seat) == (seat < @players.size and @players[seat].is_in)
  }

  // Nobody is listed twice, so nobody's vote counts twice.
  claim every i in 0..result.size, j in 0..i { result[j] < result[i] }

  seats(@players.size).filter(seat => @players[seat].is_in)
}

// If no culprit who can unlatch is still in, the first of the others takes that on, so that some
// culprit has the power for as long as the match lasts.
pub fn Game.powers_of(self, seat: Seat) -> List<Power> {
  claim every power: Power { result.has(power) == may_use(@players, seat, power) }
  claim if @players[seat].role.side == :honest { result == @players[seat].role.powers }

  player = @players[seat]
  is_heir = @players.find_where(other => other.is_culprit_in_play()) == seat
    and not @players.any(other => other.is_culprit_in_play() and other.role.powers.has(:unlatch))
  if is_heir { player.role.powers + [:unlatch] } else { player.role.powers }
}

// An heir's unlatching has the limits of the first culprit who was dealt it, even though they're
// out.
pub fn Game.limits_of(self, seat: Seat, power: Power) -> Limits {
  claim result == limits_for(@players, seat, power)

  role = @players[seat].role
  if power != :unlatch or role.powers.has(power) { return role.limits_on(power) }
  first = @players.first_where(player => player.role.is_unlatcher()) else return unlimited
  first.role.limits_on(power)
}

// Returns the player's plan for each night that has ended.
pub fn Game.past_plans(self, seat: Seat) -> List<Plan> {
  require seat < @players.size
  claim never panics
  claim result.size == @rounds.size
    and every at, round in @rounds { result[at] == plan_in(round, seat) }

  @rounds.map(round => round.night.plans[seat])
}

pub fn Game.plan_tonight(self, seat: Seat) -> Plan? { @plans[seat] }

// This is as the night began, so it leaves out any plan that has been handed in since.
pub fn Game.allowance(self, seat: Seat, power: Power) -> Allowance {
  // There is no obstacle exactly when some plan would do.
  claim (result.obstacle is none) == any plan: Plan {
    plan.power() == power
      and is_well_aimed(@players, seat, plan)
      and keeps_to_limits(@players, @rounds, seat, plan)
  }

  signs = @seats_in_play().filter(sign => sign != seat or power is :swap | :watch)
  limits = @limits_of(seat, power)
  past = @past_plans(seat)
  proof some_plan_needs_new_signs(self, seat, power, signs)
  limits.allowance(power, past, signs)
}

pub fn Game.allowances(self, seat: Seat) -> List<Allowance> {
  claim result.size == @powers_of(seat).size
    and every at, power in @powers_of(seat) { result[at] == @allowance(seat, power) }
  claim every item in result {
    may_use(@players, seat, item.power) and item.limits == limits_for(@players, seat, item.power)
  }

  @powers_of(seat).map(power => @allowance(seat, power))
}

// Finds a player whom a plan or a vote may name.
pub fn Game.target(self, name: Str) -> Seat {
  claim if succeeds { @players[result].name == name and @players[result].is_in }

  seat = @seat_of(name) else fail refusal("nobody in this match is called {name}.")
  if not @players[seat].is_in { fail refusal("{name} is out of the match.") }
  seat
}

// Returns true if the player has yet to hand in this night's plan or this day's vote.
pub fn Game.awaits(self, seat: Seat) -> Bool {
  claim result == has_a_move_to_make(self, seat)

  match @phase {
    :night => @players[seat].is_in and @plans[seat] is none
    :day => @players[seat].is_in and @ballots[seat] is none
    :over(_) => false
  }
}

// A plan is final, since a change of plan would race with the plan that ends the night.
pub fn Game.refuse_second_plan(self, seat: Seat) {
  if @plans[seat] is some(plan) {
    fail refusal("your plan is to {plan.describe(@names())}, and that is final.")
  }
}

fn Game.refuse_breach_of_limits(self, seat: Seat, plan: Plan) {
  power = plan.power() else return
  limits = @limits_of(seat, power)
  past = @past_plans(seat)
  if limits.obstacle(power, past) is some(reason) {
    fail refusal("you can't {power.name} tonight, since {reason}.")
  }

  if limits.stale_signs(power, past).first_where(sign => plan.signs().has(sign)) is some(sign) {
    fail refusal("your {power.name} roams, and you named {@names()[sign]} last night.")
  }
}

// Records a player's one plan for tonight.
pub fn Game.hand_in(edit self, seat: Seat, plan: Plan) {
  require plan.stays_within(@players.size)
  claim if fails { identical(self, old self) }
  claim if succeeds {
    identical(self, Game { ..old self, plans: (old @plans).with_item_at(seat, plan) })
  }

  // Nobody uses a power that their role lacks, except that a culprit may inherit unlatching.
  claim if succeeds and plan.power() is some(power) {
    @players[seat].role.powers.has(power)
      or (power == :unlatch and @players[seat].role.side == :culprit)
  }

  claim succeeds == is_fair_plan(old self, seat, plan)

  if not @players[seat].is_in { fail refusal("you are out of the match.") }
  if @phase is not :night { fail refusal("that has to wait for the night.") }
  @refuse_second_plan(seat)
  if plan.power() is some(power) and not @powers_of(seat).has(power) {
    fail refusal("your role can't {power.name}.")
  }

  @refuse_breach_of_limits(seat, plan)
  if plan is :swap(first, second) and first == second { fail refusal("a swap takes two signs.") }
  if plan is :visit(errand, sign) and sign == seat and errand != :watch {
    fail refusal("you can only name yourself to swap or to watch.")
  }

  @plans[seat] = plan
}

// Records a player's vote, in place of any that they cast earlier today.
pub fn Game.vote(edit self, seat: Seat, ballot: Ballot) {
  claim succeeds == (@phase is :day and @players[seat].is_in)
  claim if fails { identical(self, old self) }
  claim if succeeds {
    identical(self, Game { ..old self, ballots: (old @ballots).with_item_at(seat, ballot) })
  }

  if not @players[seat].is_in { fail refusal("you are out of the match.") }
  if @phase is not :day { fail refusal("voting has to wait for the day.") }
  @ballots[seat] = ballot
}

// The player goes out when this night or day ends. Any plan or vote of theirs stands.
pub fn Game.quit(edit self, name: Str) {
  claim identical(self, Game { ..old self, players: @players })
  claim every seat, was in old @players {
    @players[seat] == Player { ..was, has_quit: was.has_quit or was.name == name }
  }

  for edit player in @players {
    if player.name == name { player.has_quit = true }
  }
}

// A player who handed in nothing sleeps.
pub fn Game.end_night(edit self) {
  require @phase is :night
  claim @phase is not :night and @rounds.size == old @rounds.size + 1

  // The record is of the night that was planned, and just those who lost a pony or quit go out.
  spec settled_night = night.resolve((old @plans).map(plan => plan else :sleep))
  claim @rounds[@rounds.size - 1].night == settled_night
  claim @players.size == old @players.size and every seat, player in @players {
    player.is_in
      == (is_staying((old @players)[seat]) and not settled_night.opened_stalls().has(seat))
  }

  claim lists_the_quitters(
    old @players,
    seat => settled_night.opened_stalls().has(seat),
    @rounds[@rounds.size - 1].quitters,
  )

  claim @rounds[@rounds.size - 1].seats_in_play == (old self).seats_in_play()
  claim is_due_phase(@players, :day, @phase)

  settled = night.resolve(@plans.map(plan => plan else :sleep))
  @plans = List.filled(@players.size, none)
  seats_in_play = @seats_in_play()
  for stall in settled.opened_stalls() { @players[stall].is_in = false }
  prove every seat, was in old @players {
    @players[seat] == Player { ..was, is_in: was.is_in and not settled.opened_stalls().has(seat) }
  }

  quitters = put_out_quitters(edit @players)
  @rounds.push(Round { seats_in_play, night: settled, quitters })
  @phase = if winner(@players) is some(ending) { :over(ending) } else { :day }
}

// A player who is in and didn't vote counts as voting for nobody, unless they have quit.
pub fn Game.end_day(edit self) -> Day {
  require @phase is :day

  // Just the quitters go out, and the player who has more of the votes than every other choice.
  spec counted = (old self).seats_in_play()
    .filter(seat => (old @ballots)[seat] is not none or is_staying((old @players)[seat]))
    .map(seat => (old @ballots)[seat] else :nobody)
  claim @players.size == old @players.size and every seat, player in @players {
    player.is_in
      == (is_staying((old @players)[seat]) and not beats_every_rival(counted, :against(seat)))
  }

  // The record is of the votes that were cast, and of who went.
  claim result.ballots == old @ballots
    and @rounds.size == old @rounds.size
    and @rounds[@rounds.size - 1].day == result
  claim every seat: Seat {
    result.abstainers.has(seat)
      == (seat < @players.size
        and is_staying((old @players)[seat])
        and result.ballots[seat] is none)
  }

  claim every seat: Seat {
    (result.sent_home == seat) == beats_every_rival(counted, :against(seat))
  }

  claim lists_the_quitters(old @players, seat => result.sent_home == seat, result.quitters)
  claim is_due_phase(
    @players,
    if is_drawn(@players, @rounds) { :over(:draw) } else { :night },
    @phase,
  )

  voters =
    @seats_in_play().filter(seat => @ballots[seat] is not none or not @players[seat].has_quit)
  sent_home = vote.sent_home(voters.map(seat => @ballots[seat] else :nobody))
  abstainers = voters.filter(seat => @ballots[seat] is none)
  ballots = replace(edit @ballots, List.filled(@players.size, none))
  if sent_home is some(seat) { @players[seat].is_in = false }
  day = Day { ballots, abstainers, sent_home, quitters: put_out_quitters(edit @players) }
  @rounds[@rounds.size - 1].day = day
  @phase = match winner(@players) {
    some(ending) => :over(ending)
    none if has_stalled(@players, @rounds) => :over(:draw)
    none => :night
  }

  day
}

// Returns the seats of those who go out, which are in order of name.
fn put_out_quitters(edit players: List<Player>) -> List<Seat> {
  claim lists_the_quitters(old players, _ => false, result)
  claim players.size == old players.size
    and every seat, was in old players { players[seat] == Player { ..was, is_in: is_staying(was) } }

  quitters = seats(players.size).filter(seat => players[seat].is_in and players[seat].has_quit)
  for seat in quitters { players[seat].is_in = false }
  quitters
}

fn winner(players: [Player]) -> Ending? {
  culprits = players.count(player => player.is_culprit_in_play())
  honest = players.count(player => player.is_in and player.role.side == :honest)
  if culprits == 0 { :honest_win } else if culprits >= honest { :culprits_win } else { none }
}

fn Round.is_quiet(self) -> Bool {
  claim result == put_nobody_out(self)

  is_quiet_night = @night.opened_stalls().is_empty() and @quitters.is_empty()
  day = @day else return is_quiet_night
  is_quiet_night and day.sent_home is none and day.quitters.is_empty()
}

// A round only counts once some culprit's role may unlatch, whether or not that culprit is still
// in.
fn has_stalled(players: [Player], rounds: [Round]) -> Bool {
  claim result == is_drawn(players, rounds)

  first_night = rounds.size - max_quiet_rounds + 1
  players.any(player => player.role.may_unlatch_by(first_night))
    and rounds.last_items(max_quiet_rounds).all(round => round.is_quiet())
}

// This is only here for its claim: it makes no difference which of two players types first.
pub fn either_may_type_first(game: Game, a: Seat, a_plan: Plan, b: Seat, b_plan: Plan) -> Bool {
  require a != b
  claim result

  var a_first = game, b_first = game
  a_first.hand_in(a, a_plan) catch _ {}
  a_first.hand_in(b, b_plan) catch _ {}
  b_first.hand_in(b, b_plan) catch _ {}
  b_first.hand_in(a, a_plan) catch _ {}
  a_first == b_first
}
