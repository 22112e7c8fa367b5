// The roles that a host composes, and how they're dealt.
import random
import ./limits { Limits, unlimited }
import ./night { Power }
import ./order { max_seats }
import ./words { listed, refusal }

pub const min_players = 6

pub type Side = honest | culprit

// Each night, a player may use one of their role's powers. `limits` has those that are limited.
pub data Role {
  name: Text,
  side: Side,
  powers: List<Power> = [],
  limits: List<(Power, Limits)> = [],
}

pub fn Role.limits_on(self, power: Power) -> Limits {
  claim @limits.has((power, result))
    or (result == unlimited and every entry in @limits { entry.0 != power })

  @limits.first_where(((limited, _)) => limited == power)?.1 else unlimited
}

pub fn Role.is_unlatcher(self) -> Bool { @side == :culprit and @powers.has(:unlatch) }

// Nights are counted from 1.
pub fn Role.may_unlatch_by(self, night: Int) -> Bool {
  @is_unlatcher() and (@limits_on(:unlatch).from else 1) <= night
}

pub type RoleCount = Int where 1 <= it <= max_seats

// The role of each player who is left over when the host's roles run out.
const stablehand = Role { name: "Stablehand", side: :honest }

// If the host composes nothing, a match uses as many of these as it has players.
const house_roles: List<Role> = [
  Role { name: "Prankster", side: :culprit, powers: [:unlatch, :swap] },
  Role { name: "Groom", side: :honest, powers: [:guard] },
  Role { name: "Chatterbox", side: :honest, powers: [:distract] },
  Role { name: "Signwriter", side: :honest, powers: [:swap] },
  Role { name: "Tracker", side: :honest, powers: [:follow] },
  stablehand,
  Role { name: "Lookout", side: :honest, powers: [:watch] },
  Role { name: "Accomplice", side: :culprit, powers: [:distract, :follow] },
  Role { name: "Inspector", side: :honest, powers: [:search] },
  stablehand,
  Role { name: "Trickster", side: :culprit, powers: [:swap, :distract] },
  Role { name: "Vet", side: :honest, powers: [:guard, :watch] },
]

// A role is listed once for each player who is to have it.
pub type Cast { roles: List<Role> = [] }

pub fn Cast.new() -> Cast { Cast {} }

pub fn Cast.is_composed(self) -> Bool { not @roles.is_empty() }

// Adds a role, in place of any that has the same name.
pub fn Cast.define(edit self, role: Role, count: RoleCount) {
  if role.name == stablehand.name {
    fail refusal("that name is kept for those with no other role.")
  }

  others = @roles.filter(other => other.name != role.name)
  if others.size + count > max_seats {
    fail refusal("that would make roles for more than {max_seats} players.")
  }

  @roles = others + List.filled(count, role)
}

pub fn Cast.remove(edit self, name: Str) {
  if not @roles.any(role => role.name == name) { fail refusal("the host has made no such role.") }
  @roles.retain(role => role.name != name)
}

// Returns a role for each player, or more if the host has composed too many.
pub fn Cast.filled_to(self, player_count: Int) -> List<Role> {
  require 0 <= player_count <= max_seats

  if not @is_composed() { return copy house_roles[..player_count] }
  var roles = @roles
  while roles.size < player_count { roles.push(stablehand) }
  roles
}

// Returns the roles in a random order, or refuses if they wouldn't make a game.
pub fn Cast.deal(self, player_count: Int, edit rng: random.Rng) -> List<Role> {
  claim if succeeds { 6 <= result.size <= 12 and result.size == player_count }
  claim if succeeds { is_permutation(result, @filled_to(player_count)) }

  // No match is decided before it begins.
  claim if succeeds {
    result.count(role => role.side == :culprit) < result.count(role => role.side == :honest)
      and any role in result { role.side == :culprit and role.powers.has(:unlatch) }
  }

  if not (min_players <= player_count <= max_seats) {
    fail refusal(
      "a match needs {min_players} to {max_seats} players, and there are {player_count}."
    )
  }

  var roles = @filled_to(player_count)
  if roles.size > player_count {
    fail refusal("there are roles for {roles.size} players, and only {player_count} are here.")
  }

  if not roles.any(role => role.is_unlatcher()) {
    fail refusal("some culprit needs the power to unlatch.")
  }

  if 2 * roles.count(role => role.side == :culprit) >= player_count {
    fail refusal("the culprits have to be fewer than half of the players.")
  }

  rng.shuffle(edit roles)
  roles
}

pub fn Role.describe(self) -> Text {
  powers = if @powers.is_empty() {
    "no powers"
  } else {
    listed(@powers.map(power => @limits_on(power).describe(power)))
  }

  "{@name} ({@side.name}, {powers})"
}

// Lists the roles by name, so that the order says nothing of who has which.
pub fn describe_all(roles: [Role]) -> Text {
  var lines = List<Text>()
  for same in roles.sorted_by(role => role.name[..]).chunks_by(role => role.name[..]) {
    lines.push("  {same.size} x {same[0].describe()}")
  }

  lines.join("\n")
}
