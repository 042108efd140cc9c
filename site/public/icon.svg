<svg xmlns="http://www.w3.org/2000/svg" viewBox="-16 -16 32 32">
  <circle r="14" fill="#1b2036" stroke="#cf9f62" stroke-width="3"/>
  <g fill="none" stroke-width="3" stroke-linecap="round" stroke-linejoin="round">
    <path d="M-7-7Q-2-7 0-1Q2-7 7-7" stroke="#e7ad40"/>
    <path d="M-9 0Q-2 0 0 8Q2 0 9 0" stroke="#de5a45"/>
  </g>
</svg>
