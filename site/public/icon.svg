<svg xmlns="http://www.w3.org/2000/svg" viewBox="0 0 32 32">
  <rect width="32" height="32" rx="7" fill="#1d3b31"/>
  <rect x="8" y="14" width="16" height="12" rx="2" fill="#e2b857"/>
  <rect x="5" y="7" width="22" height="15" rx="2" fill="#fffdf7"/>
  <path d="M9 12h14M9 17h9" stroke="#1d3b31" stroke-width="2" stroke-linecap="round"/>
</svg>
