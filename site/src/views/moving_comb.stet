// A comb on its way across the hoop. `progress` is how much of its pass is undone, so it rises as a
// call runs backward, and falls as the tray combs forward.
import ../picture/marbling { path_through }
import ../picture/tracks { teeth }
import ../rules/combs { Pass, whole }
import ./frame { extent }

// A zigzag's teeth go both ways, so it's drawn as two combs that pass each other.
pub view MovingComb(pass: Pass, progress: Int) {
  for way in [1, -1] {
    own_teeth = teeth(pass).filter(tooth => tooth.way == way)
    if own_teeth.is_empty() { continue }
    along = way * (extent - 2 * extent * progress / whole)
    spine = path_through([pass.point_at(-extent, along), pass.point_at(extent, along)])
    <g class="moving-comb" fill="none" stroke-linecap="round">
      <path
        d={spine}
        stroke="#000"
        stroke-width="900"
        opacity="0.3"
        transform="translate(200 280)"
      />
      for tooth in own_teeth {
        pin = path_through([
          pass.point_at(tooth.lane, along),
          pass.point_at(tooth.lane, along + way * 1300),
        ])
        <path d={pin} stroke="#3d2a0c" stroke-width="270"/>
        <path d={pin} stroke="#f1d47f" stroke-width="160"/>
      }
      <path class="spine" d={spine} stroke="#5d3a17" stroke-width="760"/>
      <path d={spine} stroke="#cf9d5e" stroke-width="640"/>
      <path d={spine} stroke="#e9c58f" stroke-width="240" transform="translate(-110 -110)"/>
    </g>
  }
}
