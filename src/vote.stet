// Counts a day's votes.
import ./order { Seat }

pub type Ballot = nobody | against(Seat)

pub spec fn beats_every_rival(ballots: [Ballot], choice: Ballot) -> Bool {
  ballots.has(choice) and every rival in ballots {
    rival == choice or ballots.count_of(rival) < ballots.count_of(choice)
  }
}

// Returns the player who has more votes than every other choice, including nobody.
pub fn sent_home(ballots: [Ballot]) -> Seat? {
  claim every seat: Seat {
    (result == seat) == beats_every_rival(ballots, :against(seat))
  }

  :against(seat) = try ballots.first_where(ballot => is_leading(ballots, ballot)) else return none
  seat
}

fn is_leading(ballots: [Ballot], choice: Ballot) -> Bool {
  votes = ballots.count(ballot => ballot == choice)
  ballots.all(rival => rival == choice or ballots.count(ballot => ballot == rival) < votes)
}

expect sent_home([]) is none
expect sent_home([:against(3), :against(1), :against(3), :nobody]) == 3
expect sent_home([:against(3), :against(1), :against(3), :against(1), :nobody]) is none
expect sent_home([:against(3), :nobody]) is none
expect sent_home([:against(3), :nobody, :nobody]) is none
