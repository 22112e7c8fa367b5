// The limits that a host may put on one of a role's powers. They go by a player's own plans as
// they were handed in, so nothing here can tell how a night turned out, or what anyone else did.
import ./night { Plan, Power }
import ./order { Seat }

pub const max_limit = 9

pub type FirstNight = Int where 2 <= it <= max_limit

pub type UseCount = Int where 1 <= it <= max_limit

pub data Limits {
  from: FirstNight? = none,
  uses: UseCount? = none,
  rests: Bool = false,  // It can't be used on two nights running.
  roams: Bool = false,  // It can't be given a name that it was given the night before.
}

pub const unlimited = Limits {}

// Words a power with its limits, as in "search [from 2, uses 2]".
pub fn Limits.describe(self, power: Power) -> Text {
  var parts = List<Text>()
  if @from is some(night) { parts.push("from {night}") }
  if @uses is some(count) { parts.push("uses {count}") }
  if @rests { parts.push("rests") }
  if @roams { parts.push("roams") }
  if parts.is_empty() { power.name } else { "{power.name} [{parts.join(", ")}]" }
}

pub fn times_used(power: Power, plans: [Plan]) -> Int { plans.count(plan => plan.power() == power) }

// Returns none if there is no limit on the uses.
pub fn Limits.uses_left(self, power: Power, plans: [Plan]) -> Int? {
  (try @uses) - times_used(power, plans)
}

// Returns why the power can't be used on anyone tonight, or none if it can. `past` has the player's
// plan for each earlier night.
pub fn Limits.obstacle(self, power: Power, past: [Plan]) -> Text? {
  if @from is some(night) and past.size + 1 < night { return "it only works from night {night}" }
  if @uses_left(power, past) is some(left) and left <= 0 { return "it has no uses left" }
  if @rests and past.last()?.power() == power { return "it rests for a night after each use" }
  none
}

// Returns the signs that the power can't be given tonight.
pub fn Limits.stale_signs(self, power: Power, past: [Plan]) -> List<Seat> {
  if @roams and past.last() is some(plan) and plan.power() == power { plan.signs() } else { [] }
}

// What a player can do with one of their powers tonight.
pub data Allowance {
  power: Power,
  limits: Limits,
  obstacle: Text?,  // Why no plan with it would be accepted.
  uses_left: Int?,
  stale_signs: List<Seat>,
}

// `signs` has those that the player could name if the power had no limits.
pub fn Limits.allowance(self, power: Power, past: [Plan], signs: [Seat]) -> Allowance {
  spec fresh = signs.filter(sign => not @stale_signs(power, past).has(sign))
  claim result.power == power and result.limits == self
  claim (result.obstacle is none)
    == (@obstacle(power, past) is none and fresh.size >= if power == :swap { 2 } else { 1 })

  stale = @stale_signs(power, past)
  is_cornered = signs.filter(sign => not stale.has(sign)).size < if power == :swap { 2 } else { 1 }
  Allowance {
    power,
    limits: self,
    obstacle: @obstacle(power, past)
      else if is_cornered { "it roams, and too few names are new" } else { none },
    uses_left: @uses_left(power, past),
    stale_signs: signs.filter(sign => stale.has(sign)),
  }
}
