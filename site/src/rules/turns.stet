// Which person's turn comes next.
import ./record { Player }

// The seat of the person who has this turn, or else the soonest after it. It's none if only rivals
// are solving.
pub fn next_person(players: [Player], turn: Size, comber: Int?) -> Int? {
  claim (result is none)
    == every seat in 0..players.size { players[seat].rival is not none or comber == seat }

  claim if result is some(seat) {
    players[seat].rival is none and comber != seat and every other in 0..players.size {
      players[other].rival is not none
        or comber == other
        or (seat < turn, seat) <= (other < turn, other)
    }
  }

  for seat in turn..players.size {
    if players[seat].rival is none and comber != seat { return seat }
  }

  for seat, player in players {
    if player.rival is none and comber != seat { return seat }
  }

  none
}
