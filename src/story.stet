// Explains a finished match: who had which role, and each night in the order that it was settled.
import ./game { Game }
import ./limits
import ./morning
import ./narrator { names_at }
import ./night { Errand, Night, depends_on }
import ./order { Seat }
import ./words { listed }

pub fn tell(game: Game) -> Text {
  proved require game.phase is :over(_)  // The story gives away every secret.

  var lines: List<Text> = ["Who was who:"]
  for player in game.players { lines.push("  {player.name}: {player.role.describe()}") }
  for at, round in game.rounds {
    lines.push("Night {at + 1}, as it really happened:")
    for line in explain_night(game, at) { lines.push("  {line}") }
    day = round.day else continue
    lines.push("Day {at + 1}:")
    for line in narrator.dusk(game, day).lines() { lines.push("  {line}") }
  }

  lines.join("\n")
}

// Words a player's plan in the round at this index, and says which of their uses it was.
fn aim_of(game: Game, names: [Text], at: Int, seat: Seat) -> Text {
  plan = game.rounds[at].night.plans[seat]
  aim = "{names[seat]} set out to {plan.describe(names)}"
  power = plan.power() else return aim
  most = game.limits_of(seat, power).uses else return aim
  "{aim} (use {limits.times_used(power, game.past_plans(seat)[..at + 1])} of {most})"
}

fn explain_night(game: Game, at: Int) -> List<Text> {
  round = game.rounds[at]
  night = round.night
  names = game.names()
  var lines = List<Text>()
  for seat in night.sequence {
    aim = aim_of(game, names, at, seat)
    match night.outcomes[seat] {
      :slept => {}
      :tangled => {
        circle = night.sequence.filter(other => night.order.share_a_circle(seat, other))
        if circle[0] == seat { lines.append(explain_circle(game, names, at, circle)) }
      }
      :distracted => {
        talkers = night.doers(:distract, seat)
        lines.push("{aim}, but was distracted by {names_at(names, talkers)}.")
      }
      :swapped => lines.push("{aim}, and did.")
      :arrived(stall) | :turned_away(stall) => {
        lines.push(
          "{aim}{detour(names, night, seat, stall)}. {result_at(game, names, night, seat, stall)}"
        )
      }
    }
  }

  sleepers = round.seats_in_play.filter(seat => night.outcomes[seat] is :slept)
  if not sleepers.is_empty() { lines.push("{names_at(names, sleepers)} slept.") }
  for seat in round.quitters { lines.push(narrator.departure(game.players[seat])) }
  lines
}

fn explain_circle(game: Game, names: [Text], at: Int, circle: [Seat]) -> List<Text> {
  night = game.rounds[at].night
  var lines: List<Text> = [
    "{names_at(names, circle)} depended on each other in a circle, and failed:",
  ]
  for seat in circle {
    threats = circle.filter(other => depends_on(night.plans, seat, other)).map(other => {
      verb = if night.plans[other] is :swap(_, _) { "redirect" } else { "block" }
      "{names[other]} could {verb}"
    })

    lines.push("  {aim_of(game, names, at, seat)}, which {listed(threats)}.")
  }

  lines
}

fn errand_of(night: Night, seat: Seat) -> (Errand, Seat) {
  :visit(errand, sign) = night.plans[seat] else panic("only an errand ends at a stall")
  (errand, sign)
}

// Says why an errand ended at this stall, if that isn't the one that it was meant for.
fn detour(names: [Text], night: Night, seat: Seat, stall: Seat) -> Text {
  (_, sign) = errand_of(night, seat)
  if sign == stall { return "" }
  swappers = night.sequence.filter(
    other => night.outcomes[other] is :swapped and night.plans[other].moves(sign) == stall
  )
  ", but the swap by {names_at(names, swappers)} led to {names[stall]}'s stall"
}

fn result_at(game: Game, names: [Text], night: Night, seat: Seat, stall: Seat) -> Text {
  (errand, _) = errand_of(night, seat)
  owner = names[stall]
  if night.outcomes[seat] is :turned_away(_) {
    return "It was guarded by {names_at(names, night.doers(:guard, stall))}."
  }

  match errand {
    :unlatch => "{owner}'s pony got out."
    :guard if night.outcomes.has(:turned_away(stall)) => "That saved {owner}'s pony."
    :guard => "Nobody tried the latch."
    :distract if stall == seat => "There was nobody else to talk to."
    :distract => match night.outcomes[stall] {
      :slept => "{owner} was asleep anyway."
      :tangled => "{owner}'s plan was tangled anyway."
      else => "{owner} was kept talking all night."
    }
    else => {
      report = morning.report_for(night, game.sides(), seat)
      "The report said: \"{report.describe(names)}\""
    }
  }
}
