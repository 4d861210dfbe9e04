<svg xmlns="http://www.w3.org/2000/svg" viewBox="0 0 32 32">
  <rect width="32" height="32" rx="7" fill="#5b3480"/>
  <path d="M 8 25 L 24 7" stroke="#e3ab72" stroke-width="8" stroke-linecap="round"/>
  <circle cx="19" cy="12.6" r="3" fill="#363c45"/>
</svg>
