// Words what happens during a match. A function that takes a seat is for that player's eyes only,
// and the others say just what everyone may know.
import ./cast { Side }
import ./game { Day, Ending, Game, Player, Round, max_quiet_rounds }
import ./limits { Allowance, unlimited }
import ./morning
import ./night { Plan, Power }
import ./order { Seat, seats }
import ./vote { Ballot }
import ./words { listed }

pub fn roles(game: Game) -> Text {
  "The roles in this match:\n{cast.describe_all(game.players.map(player => player.role))}"
}

pub fn opening(game: Game) -> Text {
  "\nThe match begins, with {listed(game.names())}.\n{roles(game)}"
}

pub fn secret_role(game: Game, seat: Seat) -> Text {
  me = game.players[seat]
  text = "Your role: {me.role.describe()}."
  if me.role.side == :honest { return "{text} Find the culprits, and vote them home." }

  allies = other_culprits(game.names(), game.sides(), seat)
  if allies.is_empty() { return "{text} You work alone." }
  "{text} You can \"whisper\" to {listed(allies)}, on your side."
}

fn other_culprits(names: [Text], sides: [Side], seat: Seat) -> List<Text> {
  seats(names.size)
    .filter(other => other != seat and sides[other] == :culprit)
    .map(other => names[other])
}

pub fn names_at(names: [Text], chosen: [Seat]) -> Text { listed(chosen.map(seat => names[seat])) }

fn usage(power: Power) -> Text {
  if power == :swap { "\"swap NAME NAME\"" } else { "\"{power.name} NAME\"" }
}

fn describe_uses(left: Int) -> Text { "{left.with_noun("use", "uses")} left" }

fn describe_allowance(names: [Text], allowance: Allowance) -> Text {
  var text = "{allowance.limits.describe(allowance.power)}: "
  if allowance.obstacle is some(reason) { return "{text}not tonight, since {reason}." }
  text.add("ready")
  if allowance.uses_left is some(left) { text.add(", with {describe_uses(left)}") }
  stale = allowance.stale_signs.map(sign => names[sign])
  if not stale.is_empty() { text.add(", but you can't name {stale.join(" or ")}") }
  "{text}."
}

fn night_advice(names: [Text], allowances: [Allowance], handed_in: Plan?) -> Text {
  // Someone who rejoins mustn't be offered a second plan, which would be refused.
  if handed_in is some(plan) {
    return "Your plan is to {plan.describe(names)}, and that is final."
  }

  limited = allowances.filter(allowance => allowance.limits != unlimited)
  usable = allowances.filter(allowance => allowance.obstacle is none)
  choices = usable.map(allowance => usage(allowance.power)) + ["\"sleep\""]
  details = limited.map(allowance => "\n  {describe_allowance(names, allowance)}")
  "Type {choices.join(" or ")}. A plan is final.{details.join("")}"
}

// Says what time it is, and what the player can do.
pub fn prompt(game: Game, seat: Seat) -> Text {
  me = game.players[seat]
  (time, advice) = match game.phase {
    :night => {
      choices = night_advice(game.names(), game.allowances(seat), game.plan_tonight(seat))
      ("Night {game.rounds.size + 1}", choices)
    }
    :day =>
      ("Day {game.rounds.size}", "Debate with \"say\", then \"vote NAME\" or \"vote nobody\".")
    :over(ending) => return verdict(ending)
  }

  in_play = names_at(game.names(), game.seats_in_play())
  "{time}, with {in_play}. {if me.is_in { advice } else { "You are out, but you can listen." }}"
}

fn unmasked(player: Player) -> Text { "{player.name}'s role was {player.role.describe()}." }

// Says again who has gone out so far, and what their roles were.
pub fn recap(game: Game) -> Text {
  describe_gone(game.players.filter(player => not player.is_in))
}

fn describe_gone(gone: [Player]) -> Text {
  if gone.is_empty() { return "Nobody has gone out." }
  gone.map(player => "{player.name} is out. {unmasked(player)}").join("\n")
}

fn players_at(game: Game, chosen: [Seat]) -> List<Player> { chosen.map(seat => game.players[seat]) }

// The news of a night, which is the same for everyone.
pub fn dawn(game: Game, round: Round) -> Text {
  losers = players_at(game, round.night.opened_stalls())
  describe_losses(losers) + describe_quitters(players_at(game, round.quitters))
}

pub fn departure(player: Player) -> Text {
  "{player.name} has left the stables, and is out. {unmasked(player)}"
}

// Each line begins with its newline, since these follow the other news.
fn describe_quitters(quitters: [Player]) -> Text {
  quitters.map(player => "\n{departure(player)}").join("")
}

fn describe_losses(losers: [Player]) -> Text {
  if losers.is_empty() { return "The sun is up, and every pony is in its stall." }
  losers
    .map(
      loser => "{loser.name}'s pony is loose! {loser.name} runs after it, and is out. {unmasked(loser)}"
    )
    .join("\n")
}

// `number` counts the nights from 1.
pub fn morning_report(game: Game, number: Int, seat: Seat) -> Text {
  proved require 1 <= number <= game.rounds.size and seat < game.players.size
  claim never panics

  // Whoever was in that night is told their own report of it, and nothing else.
  claim if game.rounds[number - 1].seats_in_play.has(seat) {
    result
      == "Report {number}: {morning.report_for(game.rounds[number - 1].night, game.sides(), seat).describe(game.names())}"
  }

  round = game.rounds[number - 1]
  if not round.seats_in_play.has(seat) { return "Report {number}: You were out of the match." }
  report = morning.report_for(round.night, game.sides(), seat)
  "Report {number}: {report.describe(game.names())}"
}

// All that a player has been told in private by the referee.
pub fn notes(game: Game, seat: Seat) -> Text {
  proved require seat < game.players.size

  var text = secret_role(game, seat)
  for number in 1..=game.rounds.size { text.add("\n  {morning_report(game, number, seat)}") }
  text + remaining_uses(game, seat)
}

// Each line begins with its newline, since these follow the other notes.
fn remaining_uses(game: Game, seat: Seat) -> Text {
  plans = game.past_plans(seat) + [game.plan_tonight(seat) else :sleep]
  game.powers_of(seat)
    .filter_map(power => {
      left = try game.limits_of(seat, power).uses_left(power, plans)
      "\n  Your {power.name} has {describe_uses(left)}."
    })
    .join("")
}

pub fn choice(names: [Text], ballot: Ballot) -> Text {
  match ballot {
    :nobody => "nobody"
    :against(seat) => names[seat]
  }
}

fn describe_votes(names: [Text], day: Day) -> Text {
  var voters = Map<Text, List<Text>>()
  for seat, ballot in day.ballots {
    voters.get_or_insert(choice(names, ballot else continue), []).push(names[seat])
  }

  tally = voters.entry_list()
    .sorted_by(entry => -entry.value.size)
    .map(entry => "{entry.value.size} for {entry.key} ({listed(entry.value)})")
    .join(", ")
  if voters.is_empty() { return "No votes were cast." }
  if day.abstainers.is_empty() { return "Votes: {tally}." }
  silent = names_at(names, day.abstainers)
  "Votes: {tally}.\n{silent} didn't vote, which counts as {day.abstainers.size} for nobody."
}

pub fn dusk(game: Game, day: Day) -> Text {
  count = describe_votes(game.names(), day)
  departures = describe_quitters(players_at(game, day.quitters))
  seat = day.sent_home else return "{count}\nNobody is sent home.{departures}"
  "{count}\n{game.players[seat].name} is sent home. {unmasked(game.players[seat])}{departures}"
}

pub fn verdict(ending: Ending) -> Text {
  match ending {
    :honest_win => "The match is over. No culprit is left, so the honest riders win!"
    :culprits_win =>
      "The match is over. The honest riders have lost their majority, so the culprits win!"
    :draw => "The match is over. Nobody has gone out for {max_quiet_rounds} rounds, so it's a draw."
  }
}
