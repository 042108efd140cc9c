// The ink in the hoop.
import ../picture/marbling { Marbling, path_through }
import ../picture/satin { pitch, slant }
import ../picture/silks { Silk }
import ../rules/combs { whole }
import ../rules/levels { Level }
import ../state/rewind
import ./frame { Frame, Layer }
import ./moving_comb { MovingComb }

// A pattern in its hoop, as far as it's been rewound.
pub view Cloth(pattern: Marbling, level: Level) {
  live ink = pattern.rewound(rewind.recipe, rewind.progress)
  live colors = silks.for_level(level)

  <Frame>
    if rewind.is_moving {
      <Flowing ink={@ink} colors={@colors}/>
    } else {
      <Satin ink={@ink} colors={@colors}/>
    }
  </Frame>
  if rewind.step is some(step) {
    <Layer is_round={true}>
      <MovingComb pass={rewind.recipe[step]} progress={rewind.progress % whole}/>
    </Layer>
  }
}

// Ink at rest, stitch by stitch, over a darker padding.
view Satin(ink: Marbling, colors: List<Silk>) {
  live bands = ink.bands(150)
  live skeins = satin.embroider(@bands)

  <g class="satin" stroke-linecap="round">
    for index, band in @bands key index {
      silk = colors[band.silk]
      <path
        class="band"
        d="{path_through(band.edge)}Z"
        fill="hsl({silk.hue} {silk.saturation * 2 / 3}% {silk.lightness * 2 / 3}%)"
      />
    }
    for index, skein in @skeins key index {
      silk = colors[skein.silk]
      lightness = silk.lightness + 2 * skein.sheen - 4
      <path
        d={skein.stitches}
        stroke-width="98"
        stroke="hsl({silk.hue} {silk.saturation}% {lightness}%)"
      />
      <path
        d={skein.glints}
        stroke-width="56"
        stroke="hsl({silk.hue} {silk.saturation}% {lightness + 11}%)"
      />
    }
  </g>
}

// There are too many stitches to lay for every frame, so moving ink has stripes at the same slant.
view Flowing(ink: Marbling, colors: List<Silk>) {
  live bands = ink.bands(300)

  for index, silk in colors key index {
    <pattern
      id="silk-{index}"
      width="1000"
      height={pitch}
      patternUnits="userSpaceOnUse"
      patternTransform="rotate({slant(index)})"
    >
      <rect
        width="1000"
        height={pitch}
        fill="hsl({silk.hue} {silk.saturation}% {silk.lightness}%)"
      />
      <rect width="1000" y="49" height="27" opacity="0.3"/>
    </pattern>
  }
  <g class="flowing">
    for index, band in @bands key index {
      <path d="{path_through(band.edge)}Z" fill="url(#silk-{band.silk})"/>
    }
  </g>
}
