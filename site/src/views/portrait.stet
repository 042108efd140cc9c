// A player's picture, sewn on a round patch: a bird for a rival, and a spool for a person.
import ../rules/rivals { Rival }

pub view Portrait(rival: Rival?) {
  <svg class="portrait" viewBox="0 0 48 48" aria-hidden="true" stroke-linecap="round">
    <circle cx="24" cy="24" r="23" fill="#f3e8cf"/>
    <circle
      cx="24"
      cy="24"
      r="22"
      fill="none"
      stroke="currentColor"
      stroke-width="2"
      stroke-dasharray="3 3.9"
    />
    match rival {
      some(:wren) => <Wren/>
      some(:heron) => <Heron/>
      some(:magpie) => <Magpie/>
      none => <Spool/>
    }
  </svg>
}

view Wren() {
  <path d="M22 33v7M27 33v7M35 20l6 1" stroke="#4b3320" stroke-width="1.5"/>
  <path d="M11 13l5-2 4 11q3 0 5-3a6 6 0 0 1 11 3q0 13-12 13-10 0-11-10z" fill="#a2622f"/>
  <path d="M35 24q-2 11-12 11 7-4 8-10z" fill="#e3b87d"/>
  <path d="M17 26q5 5 10-1M18 29q3 3 7 1" fill="none" stroke="#5d3717" stroke-width="1.3"/>
  <circle cx="32" cy="19.5" r="1.3" fill="#20150c"/>
}

view Heron() {
  <path d="M20 33v10M24 33l1 10" stroke="#8a6a2b" stroke-width="1.3"/>
  <path d="M27 11q-6 2-1 8t-1 10" fill="none" stroke="#93a5b8" stroke-width="4.5"/>
  <path d="M9 35q4-13 15-11 6 2 3 7t-18 4z" fill="#5f7590"/>
  <path d="M29 9.5l11 4-11-.5z" fill="#d89a2b"/>
  <path d="M27 9q-6-2-11 3" fill="none" stroke="#222a3b" stroke-width="1.5"/>
  <circle cx="27" cy="11" r="1" fill="#222a3b"/>
}

view Magpie() {
  <path d="M24 32v8M28 31l1 9M36 15l5 1" stroke="#1c1f2e" stroke-width="1.5"/>
  <path d="M6 33l14-8 2 5-13 6z" fill="#1d7a74"/>
  <path d="M17 28q6-5 9-12a5.5 5.5 0 0 1 11 1q0 16-13 16z" fill="#1c1f2e"/>
  <path d="M33 24q-1 8-10 8 6-4 6-9zM22 24l5-5 1 4z" fill="#fff"/>
  <path d="M16 30l6-5 6-1q-3 6-12 6z" fill="#2f5fb3"/>
  <circle cx="33" cy="15" r="1.1" fill="#fff"/>
}

view Spool() {
  <rect x="16" y="13" width="16" height="22" fill="currentColor"/>
  <path d="M17 19l14-2M17 23l14-2M17 27l14-2M17 31l14-2" stroke="#fff" opacity="0.45"/>
  <path d="M32 26q7 1 5 8" fill="none" stroke="currentColor" stroke-width="1.3"/>
  <path d="M15 12.5h18M15 35.5h18" stroke="#c2914f" stroke-width="4"/>
}
