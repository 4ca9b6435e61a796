<svg xmlns="http://www.w3.org/2000/svg" viewBox="0 0 32 32">
  <rect width="32" height="32" rx="7" fill="#150b1e"/>
  <path d="M16 29V12" stroke="#ffc857" stroke-width="2.5" stroke-linecap="round"/>
  <ellipse cx="16" cy="11" rx="12" ry="5" fill="#fff6e5" stroke="#ff5fa2" stroke-width="2" transform="rotate(-10 16 11)"/>
</svg>
