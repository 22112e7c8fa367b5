// What each player finds out from a night. Findings are read off once every action is settled, so
// watchers can't depend on each other.
part morning_rules

import ./cast { Side }
import ./night {
  Errand, Night, did, has_swapped, is_distracted, is_guarded, is_unlatched, leads_to,
}
import ./order { Seat, seats }
import ./words { listed }

// A report gives the sign that an errand went by and never the stall, so it can't reveal a swap.
pub type Report =
  | slept
  | tangled
  | distracted
  | swapped(Seat, Seat)
  | unlatched(sign: Seat)
  | turned_away(sign: Seat)
  | guarded(sign: Seat, had_intruder: Bool)
  | chatted(sign: Seat)
  | followed(sign: Seat, stalls: List<Seat>)
  | watched(sign: Seat, visitors: List<Seat>)
  | searched(sign: Seat, side: Side)

// An action that was distracted or tangled leaves no footprints.
fn has_visited(night: Night, visitor: Seat, stall: Seat) -> Bool {
  match night.outcomes[visitor] {
    :slept | :tangled | :distracted => false
    :swapped => night.plans[visitor].moves(stall) is not none
    :arrived(place) | :turned_away(place) => place == stall
  }
}

// `sides` has each seat's side.
pub fn report_for(night: Night, sides: [Side], seat: Seat) -> Report {
  require seat < night.plans.size, sides.size == night.plans.size
  require night.plans.all(plan => plan.stays_within(night.plans.size))
  claim never panics
  claim is_true_report(night, sides, seat, result)

  match (night.plans[seat], night.outcomes[seat]) {
    (_, :slept) => :slept
    (_, :tangled) => :tangled
    (_, :distracted) => :distracted
    (:swap(first, second), :swapped) => :swapped(first, second)
    (:visit(_, sign), :turned_away(_)) => :turned_away(sign)
    (:visit(errand, sign), :arrived(stall)) => finding(night, sides, seat, errand, sign, stall)
    else => panic("an outcome doesn't suit its plan")
  }
}

fn finding(
  night: Night,
  sides: [Side],
  seat: Seat,
  errand: Errand,
  sign: Seat,
  stall: Seat,
) -> Report {
  everyone = seats(night.plans.size)
  match errand {
    :unlatch => :unlatched(sign)
    :guard => :guarded(sign, night.outcomes.has(:turned_away(stall)))
    :distract => :chatted(sign)
    :follow => :followed(sign, everyone.filter(place => has_visited(night, stall, place)))
    :watch =>
      :watched(sign, everyone.filter(other => other != seat and has_visited(night, other, stall)))
    :search => :searched(sign, sides[stall])
    :swap => panic("a swap isn't an errand")
  }
}

// `names` has each seat's player.
pub fn Report.describe(self, names: [Text]) -> Text {
  match self {
    :slept => "You slept soundly."
    :tangled => "Your plan got tangled in a circle with others, and they all came to nothing."
    :distracted => "Someone kept you talking all night, and you got nothing done."
    :swapped(first, second) => "You swapped the signs of {names[first]} and {names[second]}."
    :unlatched(sign) => "You unlatched the stall marked {names[sign]}."
    :turned_away(sign) => "The stall marked {names[sign]} had a guard, so you crept away."
    :guarded(sign, had_intruder) => {
      news = if had_intruder {
        "Someone tried the latch, and ran off."
      } else {
        "Nobody tried the latch."
      }

      "You guarded the stall marked {names[sign]}. {news}"
    }
    :chatted(sign) => "You chattered all night at the stall marked {names[sign]}."
    :followed(sign, stalls) => {
      if stalls.is_empty() {
        return "No footprints led away from the stall marked {names[sign]}."
      }

      places = listed(stalls.map(stall => "{names[stall]}'s stall"))
      "Footprints led from the stall marked {names[sign]} to {places}."
    }
    :watched(sign, visitors) => {
      seen = if visitors.is_empty() { "nobody" } else { listed(visitors.map(seat => names[seat])) }
      "You watched the stall marked {names[sign]}, and saw {seen}."
    }
    :searched(sign, side) => {
      owner = match side {
        :honest => "an honest rider"
        :culprit => "a culprit"
      }

      "You searched the stall marked {names[sign]}. It belongs to {owner}."
    }
  }
}
