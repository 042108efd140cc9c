// The colors of each round.
import ../rules/levels { Level }

pub data Silk { hue: Int, saturation: Int, lightness: Int }

pub fn Silk.lighter(self, points: Int) -> Silk { Silk { ..self, lightness: @lightness + points } }

// This is for the padding under its stitches.
pub fn Silk.dulled(self) -> Silk {
  Silk { ..self, saturation: @saturation * 2 / 3, lightness: @lightness * 2 / 3 }
}

// The light silks are in the even places, and the dark ones in the odd.
table shades(level: Level) -> List<(Int, Int, Int)> {
  :fledgling  => [(42, 62, 84), (221, 48, 33), (39, 78, 58), (8, 62, 46), (196, 36, 66), (178, 46, 29)]
  :kingfisher => [(38, 66, 85), (208, 76, 33), (184, 62, 55), (19, 78, 47), (33, 90, 61), (192, 78, 26)]
  :flamingo   => [(22, 72, 87), (343, 62, 44), (352, 78, 75), (312, 34, 27), (17, 86, 66), (172, 34, 35)]
  :pheasant   => [(43, 84, 58), (358, 64, 39), (40, 52, 82), (152, 44, 25), (27, 78, 58), (236, 38, 34)]
  :peacock    => [(44, 76, 58), (226, 68, 38), (172, 58, 52), (272, 44, 34), (74, 48, 68), (178, 74, 23)]
}

pub fn for_level(level: Level) -> List<Silk> {
  shades(level).map(((hue, saturation, lightness)) => Silk { hue, saturation, lightness })
}
