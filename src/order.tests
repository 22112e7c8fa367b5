fn links_of(pairs: [(Seat, Seat)]) -> Links {
  var links = [[false; max_seats]; max_seats]
  for (a, b) in pairs { links[a][b] = true }
  links
}

// A plain search, which shares nothing with the code.
fn leads_to(pairs: [(Seat, Seat)], start: Seat, goal: Seat) -> Bool {
  var found = List<Seat>(), waiting: List<Seat> = [start]
  while waiting.pop() is some(seat) {
    for (a, b) in pairs {
      if a == seat and not found.has(b) {
        found.push(b)
        waiting.push(b)
      }
    }
  }

  found.has(goal)
}

test "a chain is settled from its far end" {
  expect Order(links_of([(0, 1), (1, 2), (2, 3)])).sequence(4) == [3, 2, 1, 0]
}

test "what hangs on a circle, or lies between two, isn't in one" {
  order = Order(links_of([(0, 1), (1, 0), (1, 2), (2, 3), (3, 4), (4, 3), (5, 0)]))
  expect seats(6).filter(seat => order.is_in_circle(seat)) == [0, 1, 3, 4]
  expect not order.share_a_circle(0, 3)
  expect order.sequence(6) == [3, 4, 2, 0, 1, 5]
}

test "a circle can take in every seat" {
  order = Order(links_of(seats(max_seats).map(seat => (seat, Seat((seat + 5) % max_seats)))))
  expect seats(max_seats).all(seat => order.share_a_circle(0, seat))
}

test "the circles and the order agree with a plain search" (pairs: List<(Seat, Seat)>) {
  order = Order(links_of(pairs))
  sequence = order.sequence(max_seats)
  expect sequence.sorted() == seats(max_seats)
  for seat in sequence {
    expect order.is_in_circle(seat) == leads_to(pairs, seat, seat)
  }

  for (a, b) in pairs {
    expect order.share_a_circle(a, b) == leads_to(pairs, b, a)
    if not order.share_a_circle(a, b) {
      expect (sequence.find(b) else 99) < (sequence.find(a) else -1)
    }
  }
}
