// The needle, and the running stitches that it leaves.
import ../picture/marbling { path_through }
import ../rules/clues { Thread }
import ../rules/point { Point }

// A thread in the hoop. `clue` is its place in the round's log.
pub data Sewn { key clue: Int, seat: Int, thread: Thread, button: Point }

// A thin stalk leads from the button to the start, since the button may have had to stand aside.
pub view RunningStitch(sewn: Sewn, is_lit: Bool = false, is_faint: Bool = false) {
  live path = path_through(sewn.thread.path)
  live stalk = path_through([sewn.button, sewn.thread.start()])

  <g class="thread seat-{sewn.seat}" class.faint={is_faint}>
    if is_lit {
      <Tether from={sewn.thread.end()} to={sewn.thread.needle}/>
    }
    <g class="stalk">
      <path d={@stalk} stroke="#fff" stroke-width="130"/>
      <path d={@stalk} stroke="currentColor" stroke-width="70"/>
    </g>
    <path class="shade" d={@path} pathLength="1"/>
    <path class="floss" d={@path}/>
  </g>
}

// The button bears the number of the thread's pass.
pub view Number(sewn: Sewn, is_faint: Bool) {
  <g class="number seat-{sewn.seat}" class.faint={is_faint}>
    <circle class="toggle" cx={sewn.button.x} cy={sewn.button.y} r="400"/>
    <text x={sewn.button.x} y={sewn.button.y + 200}>"{sewn.thread.step + 1}"</text>
  </g>
}

// A speck that went nowhere gets a knot, since an arrow would have to point somewhere.
pub view Arrowhead(sewn: Sewn, is_faint: Bool = false) {
  (from, to) = (sewn.thread.path[sewn.thread.path.size - 2], sewn.thread.end())

  <g class="end seat-{sewn.seat}" class.faint={is_faint}>
    if from == to {
      <circle class="tip" cx={to.x} cy={to.y} r="150"/>
    } else {
      <path
        class="tip"
        d="M20 0l-280 -200l50 200l-50 200z"
        transform="translate({to.x} {to.y}) rotate({from.bearing(to).to_degrees()})"
      />
    }
  </g>
}

// This goes over a thread that's already drawn. Moving that one would have it sewn all over again.
pub view InFront(children: view()) {
  <g class="in-front">children()</g>
}

// This ties a thread to the hole where its needle went in. It isn't the way that the speck went.
view Tether(from: Point, to: Point) {
  <g class="tether">
    <path d={path_through([from, to])} stroke="#14121f" stroke-width="170"/>
    <path d={path_through([from, to])} stroke="#fff" stroke-width="80"/>
    <circle class="hole" cx={to.x} cy={to.y} r="190"/>
  </g>
}

pub view Needle(spot: Point, seat: Int) {
  <g class="needle seat-{seat}" transform="translate({spot.x} {spot.y})">
    <circle r="330" fill="none" stroke="#14121f" stroke-width="170"/>
    <circle r="330" fill="none" stroke="#fff" stroke-width="80"/>
    <g class="steel">
      <path d="M0 0L3300 -1100" stroke="#000" stroke-width="150" opacity="0.35"/>
      <g transform="rotate(32)">
        <path
          d="M0 0Q-100 -700 -100 -2700Q-190 -3600 0 -3650Q190 -3600 100 -2700Q100 -700 0 0Z"
          fill="#e9edf3"
          stroke="#262b3a"
          stroke-width="44"
        />
        <path d="M0 -2950V-3400" stroke="#262b3a" stroke-width="80"/>
        <path d={loose_end} fill="none" stroke="#fff" stroke-width="190"/>
        <path d={loose_end} fill="none" stroke="currentColor" stroke-width="110"/>
      </g>
    </g>
  </g>
}

const loose_end = "M-900 -2500Q-700 -3300 0 -3200T1100 -2400T2200 -2000"
