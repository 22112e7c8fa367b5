// Puts actions in order of dependence, and finds those that depend on each other in a circle. It
// knows each action only by the seat of its player.

pub const max_seats = 12

pub type Seat = Int where 0 <= it < max_seats

// `links[a][b]` means that a's action depends on b's.
pub type Links = [[Bool; max_seats]; max_seats]

pub type Order {
  // `waits[a][b]` means that a chain of one or more links leads from a to b.
  waits: Links,
}

// This is Warshall's algorithm, which lets the chains pass through one more seat in each round.
pub fn Order.new(links: Links) -> Order {
  var waits = links
  for via in 0..max_seats { waits = joined_at(waits, via) }
  Order { waits }
}

fn joined_at(waits: Links, via: Seat) -> Links {
  var joined = waits
  for a in 0..max_seats {
    for b in 0..max_seats {
      joined[a][b] = waits[a][b] or (waits[a][via] and waits[via][b])
    }
  }

  joined
}

pub fn Order.is_in_circle(self, seat: Seat) -> Bool { @waits[seat][seat] }

pub fn Order.share_a_circle(self, a: Seat, b: Seat) -> Bool { @waits[a][b] and @waits[b][a] }

// Counts a seat and all that it waits for. A seat also waits for all that those wait for, so its
// count is greater than theirs, unless they share a circle.
fn Order.depth(self, seat: Seat) -> Int {
  seats(max_seats).count(other => other == seat or @waits[seat][other])
}

// Returns the first `count` seats, each after all that it waits for outside its own circle.
pub fn Order.sequence(self, count: Int) -> List<Seat> {
  require 0 <= count <= max_seats

  seats(count).sorted_by(seat => @depth(seat))
}

pub fn seats(count: Int) -> List<Seat> {
  require 0 <= count <= max_seats

  var all = List<Seat>()
  for seat in 0..count { all.push(seat) }
  all
}
