// Small pieces of English that the other modules share.

// A command that can't be carried out. Only the player who sent it is told the reason.
pub data Refusal { reason: Text }

pub fn refusal(reason: Str) -> Refusal { Refusal { reason } }

// Joins items as a sentence does, as in "Ann, Bob and Cat".
pub fn listed(items: [Text]) -> Text {
  if items.size < 2 { return items.join("") }
  "{items[..items.size - 1].join(", ")} and {items[items.size - 1]}"
}

expect listed([]) == ""
expect listed(["Ann"]) == "Ann"
expect listed(["Ann", "Bob", "Cat"]) == "Ann, Bob and Cat"
