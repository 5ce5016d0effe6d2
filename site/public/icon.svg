<svg xmlns="http://www.w3.org/2000/svg" viewBox="0 0 48 48">
  <circle cx="24" cy="24" r="24" fill="#ffd23f"/>
  <g stroke="#43290f" stroke-width="2" stroke-linejoin="round">
    <rect x="9" y="24" width="15" height="12" rx="2" fill="#ff9552"/>
    <rect x="24" y="24" width="15" height="12" rx="2" fill="#5fd6b0"/>
    <rect x="19" y="12" width="15" height="12" rx="2" fill="#ff9552"/>
  </g>
</svg>
