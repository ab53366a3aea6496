<svg xmlns="http://www.w3.org/2000/svg" viewBox="0 0 32 32">
  <rect width="32" height="32" rx="7" fill="#efb46c"/>
  <g transform="rotate(18 16 16)" stroke="#fff8e8" stroke-linecap="round">
    <rect x="9.5" y="4" width="13" height="24" rx="2" fill="#1f4aa8" stroke="none"/>
    <path d="M12 16h8"/>
    <path d="M16 10h0M13.5 20h0M18.5 24h0" stroke-width="3"/>
  </g>
</svg>
