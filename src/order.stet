// Puts actions in order of dependence, and finds those that depend on each other in a circle. It
// knows each action only by the seat of its player.
part proofs/order

pub const max_seats = 12

pub type Seat = Int where 0 <= it < max_seats

// `links[a][b]` means that a's action depends on b's.
pub type Links = [[Bool; max_seats]; max_seats]

pub type Order {
  // `waits[a][b]` means that a chain of one or more links leads from a to b.
  pub readonly waits: Links,
}
  claim is_closed_below(@waits, max_seats)

pub spec data Chain { seats: List<Seat> }

pub spec fn is_chain(links: Links, chain: Chain, from: Seat, to: Seat) -> Bool {
  path = chain.seats
  if path.size < 2 or path[0] != from or path[path.size - 1] != to { return false }
  every i in 1..path.size { links[path[i - 1]][path[i]] }
}

pub spec fn has_chain(links: Links, from: Seat, to: Seat) -> Bool {
  any chain: Chain { is_chain(links, chain, from, to) }
}

// Two waits that meet at a seat below the limit add up to a wait.
pub spec fn is_closed_below(waits: Links, limit: Int) -> Bool {
  every a: Seat, via: Seat, b: Seat {
    if via < limit and waits[a][via] and waits[via][b] { waits[a][b] }
  }
}

// This is Warshall's algorithm, which lets the chains pass through one more seat in each round.
pub fn Order.new(links: Links) -> Order {
  claim every a: Seat, b: Seat { result.waits[a][b] == has_chain(links, a, b) }
  claim every a: Seat, b: Seat {
    if links[a][b] { result.waits[a][b] }
  }

  var waits = links
  proof links_are_chains(links)
  for via in 0..max_seats {
    // Each round closes the waits over one more seat, and adds none that lacks a chain.
    invariant is_closed_below(waits, via)
    invariant every a: Seat, b: Seat {
      if waits[a][b] { has_chain(links, a, b) }
    }

    proof chains_join_at(links, via)
    waits = joined_at(waits, via)
  }

  proof chains_are_waits(links, waits)
  Order { waits }
}

fn joined_at(waits: Links, via: Seat) -> Links {
  claim every a: Seat, b: Seat {
    result[a][b] == (waits[a][b] or (waits[a][via] and waits[via][b]))
  }

  var joined = waits
  for a in 0..max_seats {
    for b in 0..max_seats {
      joined[a][b] = waits[a][b] or (waits[a][via] and waits[via][b])
    }
  }

  joined
}

pub fn Order.is_in_circle(self, seat: Seat) -> Bool { @waits[seat][seat] }

pub fn Order.share_a_circle(self, a: Seat, b: Seat) -> Bool { @waits[a][b] and @waits[b][a] }

// Counts a seat and all that it waits for. A seat also waits for all that those wait for, so its
// count is greater than theirs, unless they share a circle.
fn Order.depth(self, seat: Seat) -> Int {
  seats(max_seats).count(other => other == seat or @waits[seat][other])
}

// Returns the first `count` seats, each after all that it waits for outside its own circle.
pub fn Order.sequence(self, count: Int) -> List<Seat> {
  require 0 <= count <= max_seats
  claim is_permutation(result, seats(count))
  claim every i in 0..result.size, j in 0..result.size {
    if @waits[result[i]][result[j]] and not @waits[result[j]][result[i]] { j < i }
  }

  proof waiting_is_deeper(self)
  seats(count).sorted_by(seat => @depth(seat))
}

pub fn seats(count: Int) -> List<Seat> {
  require 0 <= count <= max_seats
  claim result.size == count and every i, seat in result { seat == i }

  var all = List<Seat>()
  for seat in 0..count { all.push(seat) }
  all
}
