// The ink in the hoop.
import ../picture/marbling { Marbling, path_through }
import ../picture/satin
import ../picture/silks { Silk }

// Ink at rest, stitch by stitch, over a darker padding.
pub view Satin(ink: Marbling, colors: List<Silk>) {
  live bands = ink.bands(150)
  live skeins = satin.embroider(@bands)

  <g class="satin" stroke-linecap="round">
    for index, band in @bands key index {
      silk = colors[band.silk]
      <path
        class="band"
        d="{path_through(band.edge)}Z"
        fill="hsl({silk.hue} {silk.saturation * 2 / 3}% {silk.lightness * 2 / 3}%)"
      />
    }
    for index, skein in @skeins key index {
      silk = colors[skein.silk]
      lightness = silk.lightness + 2 * skein.sheen - 4
      <path
        class="stitches"
        d={skein.stitches}
        stroke-width="98"
        stroke="hsl({silk.hue} {silk.saturation}% {lightness}%)"
      />
      <path
        d={skein.glints}
        stroke-width="56"
        stroke="hsl({silk.hue} {silk.saturation}% {lightness + 11}%)"
      />
    }
  </g>
}
