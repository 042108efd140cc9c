// The loose loops of silk that a wrong call drags out of the cloth. They're only decoration.
import math { tau }
import random { Rng }
import ../picture/marbling { path_through }
import ../picture/silks
import ../rules/drops { any_spot }
import ../rules/levels { Level }
import ../rules/point { Point }
import ./frame { extent }
import ./silk { SilkLine }

// No strand goes further than this from the middle, either way. Even a straight one would fit.
const reach = extent - 600

// A strand wanders by curling first one way and then the other.
fn strand(edit rng: Rng) -> Text {
  var place = any_spot(edit rng, 6000.0), heading = rng.float() * tau
  var points = List<Point>()
  (slow, quick) = (0.03 + 0.04 * rng.float(), 0.11 + 0.09 * rng.float())
  for step in 0..170 {
    points.push(place)
    heading += 0.16 * (F64(step) * slow).sin() + 0.17 * (F64(step) * quick).sin()
    place = place.toward(heading, 130.0)
  }

  (dx, dy) = (overhang(points.map(point => point.x)), overhang(points.map(point => point.y)))
  path_through(points.map(point => Point { x: point.x - dx, y: point.y - dy }))
}

// How far a strand has strayed along one axis. It's moved back whole, so that no loop is cut off.
fn overhang(places: [Int]) -> Int {
  places.map(place => place - place.clamp(-reach, reach)).max_by(beyond => beyond.abs())
    else panic("a strand has points")
}

fn strands(seed: Int) -> List<Text> {
  var rng = random.new(seed)
  List.filled_by(9, _ => strand(edit rng))
}

pub view Snarl(level: Level, seed: Int) {
  live colors = silks.for_level(level)

  for index, path in strands(seed) key index {
    silk = @colors[index % @colors.size]
    <g class="strand">
      <path d={path} pathLength="1" stroke="#0c0a14c0" stroke-width="300"/>
      <SilkLine silk={silk.lighter(7)} d={path} pathLength="1" stroke-width="160"/>
    </g>
  }
}
