part of order

proof fn links_are_chains(links: Links) {
  claim every a: Seat, b: Seat {
    if links[a][b] { has_chain(links, a, b) }
  }

  prove every a: Seat, b: Seat {
    if links[a][b] { has_chain(links, a, b) }
  } by {
    name_chain(links, Chain { seats: [a, b] }, a, b)
  }
}

proof fn name_chain(links: Links, chain: Chain, from: Seat, to: Seat) {
  require is_chain(links, chain, from, to)
  claim has_chain(links, from, to)
}

proof fn chains_join_at(links: Links, via: Seat) {
  claim every a: Seat, b: Seat {
    if has_chain(links, a, via) and has_chain(links, via, b) { has_chain(links, a, b) }
  }

  prove every a: Seat, b: Seat, first: Chain, second: Chain {
    if is_chain(links, first, a, via) and is_chain(links, second, via, b) { has_chain(links, a, b) }
  } by {
    name_chain(links, Chain { seats: first.seats + second.seats[1..] }, a, b)
  }
}

proof fn chains_are_waits(links: Links, waits: Links) {
  require is_closed_below(waits, max_seats)
  require every a: Seat, b: Seat {
    if links[a][b] { waits[a][b] }
  }

  claim every a: Seat, b: Seat {
    if has_chain(links, a, b) { waits[a][b] }
  }

  prove every a: Seat, b: Seat, chain: Chain {
    if is_chain(links, chain, a, b) { waits[a][b] }
  } by {
    chain_is_wait(links, waits, chain, a, b)
  }
}

proof fn chain_is_wait(links: Links, waits: Links, chain: Chain, from: Seat, to: Seat) {
  require is_closed_below(waits, max_seats), is_chain(links, chain, from, to)
  require every a: Seat, b: Seat {
    if links[a][b] { waits[a][b] }
  }

  claim waits[from][to]
  decreases chain.seats.size

  earlier = chain.seats[..chain.seats.size - 1]
  if earlier.size >= 2 {
    chain_is_wait(links, waits, Chain { seats: earlier }, from, earlier[earlier.size - 1])
  }
}

proof fn waiting_is_deeper(order: Order) {
  claim every a: Seat, b: Seat {
    if order.waits[a][b] and not order.waits[b][a] { order.depth(b) < order.depth(a) }
  }
}
