// The ink in the hoop.
import ../picture/marbling { Band, Marbling, path_through, slid }
import ../picture/satin { pitch, slant }
import ../picture/silks { Silk }
import ../rules/combs { Pass, whole }
import ../rules/levels { Level }
import ../state/rewind
import ./frame { Frame, Layer }
import ./moving_comb { MovingComb }
import ./silk { SilkArea, SilkLine }

// A pattern in its hoop, as far as it's been rewound.
pub view Cloth(pattern: Marbling, level: Level) {
  live waiting = rewind.recipe.size - rewind.progress / whole
  live ink = Marbling { ..pattern, uncombed_by: rewind.recipe[@waiting..] }
  live progress = rewind.progress % whole
  live is_settled = @progress == 0 and not rewind.is_moving
  live coming: Pass? = if @is_settled { none } else { rewind.recipe.get(@waiting - 1) }
  live traced = @ink.bands(if rewind.is_moving { 340 } else { 150 }, coming: @coming)
  live bands = slid(@traced, @coming, -@progress)
  live colors = silks.for_level(level)

  <Frame>
    if rewind.is_moving {
      <Flowing bands={@bands} colors={@colors}/>
    } else {
      <Satin bands={@bands} colors={@colors}/>
    }
  </Frame>
  if @progress > 0 and @coming is some(pass) {
    <Layer is_round={true}><MovingComb pass={pass} progress={@progress}/></Layer>
  }
}

// Ink at rest, stitch by stitch, over a darker padding.
view Satin(bands: List<Band>, colors: List<Silk>) {
  live skeins = satin.embroider(bands)

  <g class="satin" stroke-linecap="round">
    for index, band in bands key index {
      <SilkArea silk={colors[band.silk].dulled()} class="band" d="{path_through(band.edge)}Z"/>
    }
    for index, skein in @skeins key index {
      silk = colors[skein.silk].lighter(2 * skein.sheen - 4)
      <SilkLine silk={silk} d={skein.stitches} stroke-width="98"/>
      <SilkLine silk={silk.lighter(11)} d={skein.glints} stroke-width="56"/>
    }
  </g>
}

// There are too many stitches to lay for every frame, so moving ink has stripes at the same slant.
view Flowing(bands: List<Band>, colors: List<Silk>) {
  for index, silk in colors key index {
    <pattern
      id="silk-{index}"
      width="1000"
      height={pitch}
      patternUnits="userSpaceOnUse"
      patternTransform="rotate({slant(index)})"
    >
      <SilkArea silk={silk} d="M0 0H1000V{pitch}H0Z"/>
      <rect width="1000" y="49" height="27" opacity="0.3"/>
    </pattern>
  }
  <g class="flowing">
    for index, band in bands key index {
      <path d="{path_through(band.edge)}Z" fill="url(#silk-{band.silk})"/>
    }
  </g>
}
