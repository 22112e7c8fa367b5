// Turns a line from a player into a command. Only what a player says keeps its case.
import ./words { refusal }

const max_name_size = 16

// What a client may send before it's in a room.
pub type Entrance = host(name: Text) | join(code: Text, name: Text) | quit

// What a member of a room may send.
pub type Command = say(Text) | who | quit

// With a control character, such as CR, a message could pass for someone else's.
fn printable(line: [u8]) -> Str {
  text = line.utf8() else fail refusal("that line isn't UTF-8.")
  for char in text.chars {
    if char.is_unsafe_to_print() { fail refusal("that line has a control character in it.") }
  }

  text.trim()
}

// A name has one spelling, so that "ann" can't pose as "Ann".
fn parse_name(word: Str) -> Text {
  if not (1 <= word.size <= max_name_size and word.bytes.all(byte => byte.is_letter())) {
    fail refusal("a name is 1 to {max_name_size} letters, from A to Z.")
  }

  word[..1].upper_ascii() + word[1..].lower_ascii()
}

pub fn parse_entrance(line: [u8]) -> Entrance {
  lowered = printable(line).lower_ascii()
  match lowered.words().list() {
    ["host", name] => :host(parse_name(name))
    ["join", code, name] => :join(code, parse_name(name))
    ["quit"] => :quit
    else => fail refusal("type \"host NAME\" or \"join ROOM NAME\" first.")
  }
}

pub fn parse(line: [u8]) -> Command {
  text = printable(line)
  lowered = text.lower_ascii()
  match lowered.words().list() {
    ["say", _, ..] => :say(after_first_word(text))
    ["who"] => :who
    ["quit"] => :quit
    else => fail refusal("I don't know that command.")
  }
}

fn after_first_word(text: Str) -> Str { text[text.find_or_end(' ')..].trim() }
