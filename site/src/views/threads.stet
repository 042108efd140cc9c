// The needle, and the running stitches that it leaves.
import ../picture/marbling { path_through }
import ../rules/clues { Thread }
import ../rules/point { Point }

// A thread begins at a button that bears the number of its pass, and ends in an arrowhead.
pub view RunningStitch(thread: Thread, seat: Int, is_lit: Bool, is_faint: Bool) {
  live path = path_through(thread.path)
  live button = thread.start().toward(thread.path[1].bearing(thread.start()), 520.0)

  <g class="thread seat-{seat}" class.faint={is_faint}>
    if is_lit { <Tether from={thread.end()} to={thread.needle}/> }
    <path class="shade" d={@path} pathLength="1"/>
    <path class="floss" d={@path}/>
    <Arrowhead from={thread.path[thread.path.size - 2]} to={thread.end()}/>
    <circle class="toggle" cx={@button.x} cy={@button.y} r="400"/>
    <text x={@button.x} y={@button.y + 200}>"{thread.step + 1}"</text>
  </g>
}

// A speck that went nowhere gets a knot, since an arrow would have to point somewhere.
view Arrowhead(from: Point, to: Point) {
  if from == to {
    <circle class="tip" cx={to.x} cy={to.y} r="150"/>
  } else {
    <path
      class="tip"
      d="M20 0l-280 -200l50 200l-50 200z"
      transform="translate({to.x} {to.y}) rotate({from.bearing(to).to_degrees()})"
    />
  }
}

// This ties a thread to the hole where its needle went in. It isn't the way that the speck went.
view Tether(from: Point, to: Point) {
  <g class="tether">
    <path d={path_through([from, to])} stroke="#14121f" stroke-width="170"/>
    <path d={path_through([from, to])} stroke="#fff" stroke-width="80"/>
    <circle class="hole" cx={to.x} cy={to.y} r="190"/>
  </g>
}

pub view Needle(spot: Point, seat: Int) {
  <g class="needle seat-{seat}" transform="translate({spot.x} {spot.y})">
    <circle r="330" fill="none" stroke="#14121f" stroke-width="170"/>
    <circle r="330" fill="none" stroke="#fff" stroke-width="80"/>
    <g class="steel">
      <path d="M0 0L3300 -1100" stroke="#000" stroke-width="150" opacity="0.35"/>
      <g transform="rotate(32)">
        <path
          d="M0 0Q-100 -700 -100 -2700Q-190 -3600 0 -3650Q190 -3600 100 -2700Q100 -700 0 0Z"
          fill="#e9edf3"
          stroke="#262b3a"
          stroke-width="44"
        />
        <path d="M0 -2950V-3400" stroke="#262b3a" stroke-width="80"/>
        <path d={loose_end} fill="none" stroke="#fff" stroke-width="190"/>
        <path d={loose_end} fill="none" stroke="currentColor" stroke-width="110"/>
      </g>
    </g>
  </g>
}

const loose_end = "M-900 -2500Q-700 -3300 0 -3200T1100 -2400T2200 -2000"
