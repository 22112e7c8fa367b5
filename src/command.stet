// Turns a line from a player into a command. Only what a player says keeps its case.
import ./cast { Role, RoleCount, Side }
import ./limits { Limits, max_limit, unlimited }
import ./night { Errand, Power }
import ./order { max_seats }
import ./words { refusal }

const max_name_size = 16
const min_phase_seconds = 30
const max_phase_seconds = 3600

// What a client may send before it's in a room.
pub type Entrance = knock(Knock) | help | quit

// A try to get into a room.
pub type Knock = host(name: Text) | join(code: Text, name: Text) | rejoin(code: Text, key: Text)

// What a member of a room may send.
pub type Command =
  | say(Text)
  | whisper(Text)
  | who
  | roles
  | notes
  | story
  | powers
  | help
  | quit
  | set_up(Setup)
  | play(Move)

// What only the host may do, and apart from a kick, only between matches.
pub type Setup =
  | define(Role, RoleCount)
  | drop(role_name: Text)
  | clock(night: Duration, day: Duration)
  | kick(name: Text)
  | start

// A vote with no name is for nobody.
pub type Move = plan(Intent) | vote(name: Text?)

// A plan whose names have yet to be looked up.
pub type Intent = sleep | swap(Text, Text) | visit(Errand, Text)

// With a control character, such as CR, a message could pass for someone else's.
fn printable(line: [u8]) -> Str {
  text = line.utf8() else fail refusal("that line isn't UTF-8.")
  for char in text.chars {
    if char.is_unsafe_to_print() { fail refusal("that line has a control character in it.") }
  }

  text.trim()
}

// A name has one spelling, so that "ann" can't pose as "Ann".
fn parse_name(word: Str) -> Text {
  if not (1 <= word.size <= max_name_size and word.bytes.all(byte => byte.is_letter())) {
    fail refusal("a name is 1 to {max_name_size} letters, from A to Z.")
  }

  if word == "nobody" { fail refusal("\"nobody\" can't be used as a name.") }
  word[..1].upper_ascii() + word[1..].lower_ascii()
}

pub fn parse_entrance(line: [u8]) -> Entrance {
  lowered = printable(line).lower_ascii()
  match lowered.words().list() {
    ["host", name] => :knock(:host(parse_name(name)))
    ["join", code, name] => :knock(:join(code, parse_name(name)))
    ["rejoin", code, key] => :knock(:rejoin(code, key))
    ["help"] => :help
    ["quit"] => :quit
    else => fail refusal("type \"host NAME\" or \"join ROOM NAME\" first.")
  }
}

pub fn parse(line: [u8]) -> Command {
  text = printable(line)
  lowered = text.lower_ascii()
  parts = lowered.words().list()
  match parts {
    ["say", _, ..] => :say(after_first_word(text))
    ["whisper", _, ..] => :whisper(after_first_word(text))
    ["who"] => :who
    ["roles"] => :roles
    ["notes"] => :notes
    ["story"] => :story
    ["powers"] => :powers
    ["help"] => :help
    ["quit"] => :quit
    ["role", name, _, ..] => :set_up(parse_role(parse_name(name), parts[2..]))
    ["drop", name] => :set_up(:drop(parse_name(name)))
    ["clock", night, day] => :set_up(:clock(parse_length(night), parse_length(day)))
    ["kick", name] => :set_up(:kick(parse_name(name)))
    ["start"] => :set_up(:start)
    ["vote", "nobody"] => :play(:vote(none))
    ["vote", name] => :play(:vote(parse_name(name)))
    ["sleep"] => :play(:plan(:sleep))
    ["swap", first, second] => :play(:plan(:swap(parse_name(first), parse_name(second))))
    [verb, name] if Power.from_name(verb) is some(power) and power != :swap => {
      :play(:plan(:visit(power, parse_name(name))))
    }
    ["swap", ..] => fail refusal("type two names after \"swap\".")
    [verb, ..] if verb == "vote" or Power.from_name(verb) is not none => {
      fail refusal("type one name after \"{verb}\".")
    }
    else => fail refusal("I didn't follow that. Type \"help\" to see the commands.")
  }
}

fn parse_length(word: Str) -> Duration {
  if word.to_int() is some(seconds) and min_phase_seconds <= seconds <= max_phase_seconds {
    return Duration.from_seconds(seconds)
  }

  fail refusal("a night or a day lasts {min_phase_seconds} to {max_phase_seconds} seconds.")
}

// Reads what follows a role's name: a count if it isn't 1, a side, and any powers and limits.
fn parse_role(name: Str, parts: [Str]) -> Setup {
  number = parts[0].to_int()
  count = RoleCount.of(number else 1) else fail refusal("a role is for 1 to {max_seats} players.")
  rest = if number is none { parts } else { parts[1..] }
  side = Side.from_name(rest.first() else "") else fail refusal("a role is honest or culprit.")

  var role = Role { name, side }, unread = rest[1..]
  while unread.first() is some(word) {
    if word is "from" | "uses" | "rests" | "roams" {
      fail refusal("\"{word}\" has to come after the power that it limits.")
    }

    power = Power.from_name(word) else fail refusal("\"{word}\" isn't a power.")
    (limits, after) = parse_limits(power, unread[1..])
    if role.powers.has(power) and (limits != unlimited or role.limits_on(power) != unlimited) {
      fail refusal("{word} has limits, so it can only be named once.")
    }

    role.powers.push_unique(power)
    if limits != unlimited { role.limits.push((power, limits)) }
    unread = after
  }

  :define(role, count)
}

// Reads any limits that follow a power, and returns them with the words that are left.
fn parse_limits(power: Power, parts: [Str]) -> (Limits, [Str]) {
  var limits = unlimited, at = 0
  while parts.get(at) is some(word) {
    match word {
      "from" => limits.from = parse_number(word, parts.get(at + 1), 2)
      "uses" => limits.uses = parse_number(word, parts.get(at + 1), 1)
      "rests" => limits.rests = true
      "roams" => limits.roams = true
      else => break
    }

    if parts[..at].has(word) { fail refusal("{power.name} has the limit \"{word}\" twice.") }
    at += if word is "from" | "uses" { 2 } else { 1 }
  }

  (limits, parts[at..])
}

fn parse_number(limit: Str, word: Str?, least: Int) -> Int {
  if word?.to_int() is some(number) and least <= number <= max_limit { return number }
  fail refusal("type a number from {least} to {max_limit} after \"{limit}\".")
}

fn after_first_word(text: Str) -> Str { text[text.find_or_end(' ')..].trim() }
