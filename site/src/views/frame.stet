// The wooden hoop, and the cloth that's stretched in it.
import ../rules/point { hoop_radius }

// Every layer of the picture reaches this far from the middle of the hoop.
pub const extent = 11_600

// The picture is a stack of layers, so that moving the needle doesn't repaint thousands of
// stitches.
pub view Layer(children: view(), is_round: Bool = false) {
  <svg
    class="layer"
    class.round={is_round}
    viewBox="{-extent} {-extent} {2 * extent} {2 * extent}"
    aria-hidden="true"
  >
    children()
  </svg>
}

pub view Frame(children: view()) {
  <div class="shadow"></div>
  <Layer is_round={true}>
    <pattern id="weave" width="110" height="110" patternUnits="userSpaceOnUse">
      <rect width="110" height="110" fill="#1b2036"/>
      <path d="M0 28h55M82 55v55" stroke="#2a3150" stroke-width="40"/>
    </pattern>
    <circle r={extent} fill="url(#weave)"/>
    children()
  </Layer>
  <Layer><Rings/></Layer>
}

view Rings() {
  <g fill="none">
    <linearGradient id="beech" x2="1" y2="1">
      <stop offset="0" stop-color="#f0cf9b"/>
      <stop offset="0.5" stop-color="#d4a468"/>
      <stop offset="1" stop-color="#ad7840"/>
    </linearGradient>
    <radialGradient id="hollow">
      <stop offset="0.9" stop-color="#000" stop-opacity="0"/>
      <stop offset="0.97" stop-color="#000" stop-opacity="0.16"/>
      <stop offset="1" stop-color="#000" stop-opacity="0.55"/>
    </radialGradient>
    <circle r={hoop_radius} fill="url(#hollow)"/>
    <circle r={hoop_radius + 330} stroke="url(#beech)" stroke-width="680"/>
    <circle r={hoop_radius + 230} stroke="#3a2a20" stroke-width="50"/>
    <g stroke="#7d4f22" stroke-width="20" opacity="0.4">
      <circle r={hoop_radius + 100} stroke-dasharray="5200 900 2100 1500"/>
      <circle r={hoop_radius + 390} stroke-dasharray="7400 1900 3000 700"/>
      <circle r={hoop_radius + 520} stroke-dasharray="2600 1200 9000 2300"/>
      <circle r={hoop_radius + 660} stroke-width="40"/>
    </g>
    <Clasp/>
  </g>
}

view Clasp() {
  <g
    transform="translate(0 {-hoop_radius - 660})"
    fill="url(#brass)"
    stroke="#6b4d16"
    stroke-width="24"
  >
    <linearGradient id="brass" x2="0" y2="1">
      <stop offset="0" stop-color="#f7e3a1"/>
      <stop offset="1" stop-color="#a87c2a"/>
    </linearGradient>
    <rect x="-70" y="-20" width="140" height="440" fill="#3a2a20" stroke="none"/>
    <rect x="-1000" y="-470" width="2000" height="170" rx="70"/>
    <path d="M-1300 300v-240l780 -60v-620q170 -160 340 0v860zM1300 300v-240l-780 -60v-620q-170 -160 -340 0v860z"/>
    <rect x="900" y="-680" width="520" height="590" rx="110"/>
    <path d="M960 -540h400M960 -435h400M960 -330h400M960 -225h400"/>
  </g>
}
