<svg xmlns="http://www.w3.org/2000/svg" viewBox="0 0 32 32">
  <rect width="32" height="32" rx="7" fill="#1f5c3a"/>
  <rect x="8" y="5" width="16" height="22" rx="2.5" fill="#ffd83d" transform="rotate(8 16 16)"/>
  <path d="M13.5 13l3.5-2.5-1.5 11" fill="none" stroke="#20281f" stroke-width="3" stroke-linecap="round" stroke-linejoin="round"/>
</svg>
