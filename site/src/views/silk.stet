// Paths in a silk's color. These are views because a paint can't be text that a function returns.
import ../picture/silks { Silk }

pub view SilkArea(silk: Silk, ...path) {
  <path fill="hsl({silk.hue} {silk.saturation}% {silk.lightness}%)" .../>
}

pub view SilkLine(silk: Silk, ...path) {
  <path stroke="hsl({silk.hue} {silk.saturation}% {silk.lightness}%)" .../>
}
