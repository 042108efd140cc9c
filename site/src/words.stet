// How the page puts things into words.
import ./rules/clues { Tangle }
import ./rules/game { leaders }
import ./rules/point { Point }
import ./rules/record { Player }
import ./rules/round { Round }

// This makes the hoop 200 mm across.
const units_per_mm = 100

pub fn whose_turn(player: Player) -> Text {
  if player.name == "You" { "Your turn" } else { "{player.name}’s turn" }
}

pub fn look_away(comber: Player) -> Text {
  verb = if comber.name == "You" { "comb" } else { "combs" }
  "{comber.name} {verb} this round. Everyone else, look away."
}

pub fn whose_recipe(player: Player) -> Text {
  if player.name == "You" { "Your recipe" } else { "{player.name}’s recipe" }
}

pub fn show_recipe(player: Player) -> Text {
  if player.name == "You" { "Show your recipe" } else { "Show {whose_recipe(player)}" }
}

// A speck's way through one pass, such as "32 mm down".
pub fn journey(path: [Point]) -> Text {
  (start, end) = (path[0], path[path.size - 1])
  (dx, dy) = (end.x - start.x, end.y - start.y)
  (length, way) = if dy.abs() >= dx.abs() {
    (dy.abs(), if dy > 0 { "down" } else { "up" })
  } else {
    (dx.abs(), if dx > 0 { "right" } else { "left" })
  }

  millimeters = (length + units_per_mm / 2) / units_per_mm
  if millimeters == 0 { return "barely stirred" }
  is_straight = path.all(place => place.x == start.x) or path.all(place => place.y == start.y)
  "{millimeters} mm {way}" + if is_straight { "" } else { ", swaying" }
}

// What a wrong call gave away.
pub fn snag(tangle: Tangle) -> Text {
  wrong = tangle.call.size - tangle.lifted
  right = listed(List.filled_by(tangle.lifted, index => "{wrong + 1 + index}"))
  match tangle.lifted {
    0 => "Pass {wrong} was wrong, so it snagged at once."
    1 => "Pass {right} lifted cleanly, but pass {wrong} was wrong."
    else => "Passes {right} lifted cleanly, but pass {wrong} was wrong."
  }
}

pub fn win(players: [Player], won: Round) -> Text {
  news = "Perfect circles! {players[won.turn].name} won {won.prize()} points"
  seat = won.comber else return news
  "{news}, and {players[seat].name} gained {won.points(seat)} for combing"
}

pub fn outcome(players: [Player], scores: [Int]) -> Text {
  seats = leaders(scores)
  names = listed(seats.map(seat => players[seat].name))
  verb = if seats.size == 1 { "won" } else { "shared" }
  "{names} {verb} the game, with {scores[seats[0]].with_noun("point")}."
}

fn listed(items: [Text]) -> Text {
  if items.size < 2 { return items.join("") }
  "{items[..items.size - 1].join(", ")} and {items[items.size - 1]}"
}
