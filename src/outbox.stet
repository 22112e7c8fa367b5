// The lines that a player has yet to be sent. The referee's news is always kept, since a match has
// only so much of it. Players can cause any amount of chatter, so that is skipped once it piles up.

const max_chatter_size = 16 << 10
const gap_notice = "(Some talk was skipped here, since too much was waiting for you.)\n"

pub type Outbox { pub readonly text: Text = "", has_gap: Bool = false }

pub fn Outbox.new() -> Outbox { Outbox {} }

pub fn Outbox.add_news(edit self, news: Str) {
  claim @text == old @text + news + "\n"

  @text.add(news)
  @text.add("\n")
}

pub fn Outbox.add_chatter(edit self, chatter: Str) {
  // Chatter never pushes out what was already waiting.
  claim @text.starts_with(old @text)

  if @has_gap { return }
  @has_gap = @text.size + chatter.size >= max_chatter_size
  @text.add(if @has_gap { gap_notice } else { "{chatter}\n" })
}

pub fn Outbox.drain(edit self) -> Text {
  claim result == old @text and @text.is_empty()

  replace(edit self, Outbox()).text
}

test "a flood of chatter is cut short, but the news gets through" {
  var outbox = Outbox()
  for _ in 0..10_000 { outbox.add_chatter("neigh") }
  outbox.add_news("Report 1")
  expect 15 << 10 < outbox.text.size < 17 << 10
  expect outbox.drain().ends_with("neigh\n{gap_notice}Report 1\n")

  outbox.add_chatter("hello")
  expect outbox.drain() == "hello\n"
}
