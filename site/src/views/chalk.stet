// Tailor's chalk, which shows what a comb from the rack would do. It uses nothing that's secret.
import ../picture/marbling { path_through }
import ../picture/tracks { teeth, track }
import ../rules/clues { Thread, trail }
import ../rules/combs { Pass }
import ./frame { extent }
import ../rules/marks { dot_radius }
import ../rules/point { Point }

const yellow: Literal = "#ffe45e"

pub view Tracks(pass: Pass) {
  <circle r={extent} fill="#14121f" opacity="0.42"/>
  <g class="tracks" fill="none" stroke="#fff" stroke-width="46" opacity="0.85">
    for tooth in teeth(pass) {
      points = track(pass, tooth)
      <path class="track" d={path_through(points)}/>
      for index in 5..points.size by 8 {
        (from, to) = (points[index - 1], points[index])
        <path
          d="M-240 -170L0 0L-240 170"
          transform="translate({to.x} {to.y}) rotate({from.bearing(to).to_degrees()})"
        />
      }
    }
  </g>
}

// The way that this pass would have taken each thread's speck.
pub view Forecasts(pass: Pass, threads: List<Thread>) {
  for index, start in starts(pass, threads) key index {
    <g class="forecast" fill="none" stroke={yellow} stroke-linejoin="round">
      <path d={path_through(trail(pass, start))} stroke-width="560" opacity="0.75"/>
    </g>
  }
}

// Where it would have left them. It fits a thread that ends in the middle of its ring. The dark
// grounds all go first, so that none hides part of another ring.
pub view ChalkRings(pass: Pass, threads: List<Thread>) {
  live ends = starts(pass, threads).map(start => pass.forward(start))

  <g fill="#14121f">
    for index, end in @ends key index { <circle class="ground" cx={end.x} cy={end.y} r="380"/> }
  </g>
  <g stroke={yellow} stroke-width="120">
    for index, end in @ends key index {
      <circle class="ring" cx={end.x} cy={end.y} r="280" fill="none"/>
    }
  </g>
}

// The middle of each ring. This goes over the arrowheads, or one that just overshot would hide it.
pub view ChalkDots(pass: Pass, threads: List<Thread>) {
  <g fill="#ff3d2e">
    for index, start in starts(pass, threads) key index {
      end = pass.forward(start)
      <circle class="middle" cx={end.x} cy={end.y} r={dot_radius}/>
    }
  </g>
}

fn starts(pass: Pass, threads: [Thread]) -> List<Point> {
  threads.filter(thread => thread.could_follow(pass.heading)).map(thread => thread.start())
}
