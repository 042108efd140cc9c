// How the page puts things into words.
import ./rules/point { Point }
import ./rules/record { Player }

// This makes the hoop 200 mm across.
const units_per_mm = 100

pub fn whose_turn(player: Player) -> Text {
  if player.name == "You" { "Your turn" } else { "{player.name}’s turn" }
}

// A speck's way through one pass, such as "32 mm down".
pub fn journey(path: [Point]) -> Text {
  (start, end) = (path[0], path[path.size - 1])
  (dx, dy) = (end.x - start.x, end.y - start.y)
  (length, way) = if dy.abs() >= dx.abs() {
    (dy.abs(), if dy > 0 { "down" } else { "up" })
  } else {
    (dx.abs(), if dx > 0 { "right" } else { "left" })
  }

  millimeters = (length + units_per_mm / 2) / units_per_mm
  if millimeters == 0 { return "barely stirred" }
  is_straight = path.all(place => place.x == start.x) or path.all(place => place.y == start.y)
  "{millimeters} mm {way}" + if is_straight { "" } else { ", swaying" }
}
