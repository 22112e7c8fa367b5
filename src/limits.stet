// The limits that a host may put on one of a role's powers.
import ./night { Power }

pub const max_limit = 9

pub type FirstNight = Int where 2 <= it <= max_limit

pub type UseCount = Int where 1 <= it <= max_limit

pub data Limits {
  from: FirstNight? = none,
  uses: UseCount? = none,
  rests: Bool = false,  // It can't be used on two nights running.
  roams: Bool = false,  // It can't be given a name that it was given the night before.
}

pub const unlimited = Limits {}

// Words a power with its limits, as in "search [from 2, uses 2]".
pub fn Limits.describe(self, power: Power) -> Text {
  var parts = List<Text>()
  if @from is some(night) { parts.push("from {night}") }
  if @uses is some(count) { parts.push("uses {count}") }
  if @rests { parts.push("rests") }
  if @roams { parts.push("roams") }
  if parts.is_empty() { power.name } else { "{power.name} [{parts.join(", ")}]" }
}
