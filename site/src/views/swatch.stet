// A comb's picture and name.
import ../picture/marbling { path_through }
import ../picture/tracks { stripe, teeth, track }
import ../rules/combs { Heading, Motion, Pass }

table arrow(motion: Motion, heading: Heading) -> Str {
  :zigzag | :down or :up => "⇅"
  :zigzag | _            => "⇄"
  _       | :down        => "↓"
  _       | :up          => "↑"
  _       | :right       => "→"
  _       | :left        => "←"
}

// What a pass does to straight stripes of ink, with its name.
pub view Swatch(pass: Pass) {
  <svg viewBox="-4900 -4900 9800 9800" aria-hidden="true" fill="none" stroke-linejoin="round">
    for tooth in teeth(pass) {
      <path d={path_through(track(pass, tooth))} stroke="#b39a6c" stroke-width="200"/>
    }
    <path d={path_through(stripe(pass, -1400))} stroke="#27407c" stroke-width="520"/>
    <path d={path_through(stripe(pass, 1400))} stroke="#b5392c" stroke-width="520"/>
  </svg>
  <span class="caption">
    "{pass.teeth.label} " <span>"{pass.motion.name} {arrow(pass.motion, pass.heading)}"</span>
  </span>
}
