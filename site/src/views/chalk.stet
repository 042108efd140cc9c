// Tailor's chalk, which shows what a comb from the rack would do. It uses nothing that's secret.
import ../picture/marbling { path_through }
import ../picture/tracks { teeth, track }
import ../rules/clues { Thread, trail }
import ../rules/combs { Pass }
import ./frame { extent }

pub view Tracks(pass: Pass) {
  <circle r={extent} fill="#14121f" opacity="0.42"/>
  <g class="tracks" fill="none" stroke="#fff" stroke-width="46" opacity="0.85">
    for tooth in teeth(pass) {
      points = track(pass, tooth)
      <path class="track" d={path_through(points)}/>
      for index in 5..points.size by 8 {
        (from, to) = (points[index - 1], points[index])
        <path
          d="M-240 -170L0 0L-240 170"
          transform="translate({to.x} {to.y}) rotate({from.bearing(to).to_degrees()})"
        />
      }
    }
  </g>
}

// Where this pass would have taken a thread's speck. It fits if the thread ends in the ring.
pub view Forecast(pass: Pass, thread: Thread) {
  live end = pass.forward(thread.start())

  <g class="forecast" fill="none" stroke="#ffe45e" stroke-linejoin="round">
    <path d={path_through(trail(pass, thread.start()))} stroke-width="560" opacity="0.75"/>
    <circle cx={@end.x} cy={@end.y} r="280" fill="#14121f" stroke-width="120"/>
  </g>
}
