import ./words { Refusal }

test "the server holds a thousand rooms, whose hosts have fifty addresses" with Shared = new() {
  places = List.filled_by(1000, number => host("Ann", u64(number % 50)))
  expect host("Ann", 50) fails Refusal { reason: "the server has no space for another room." }

  obey(places[0], :quit)
  expect host("Ann", 1) fails Refusal { reason: "your address has too many rooms open." }
  expect host("Ann", 50) succeeds
}
