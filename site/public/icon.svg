<svg xmlns="http://www.w3.org/2000/svg" viewBox="0 0 32 32">
  <rect width="32" height="32" rx="6" fill="#15252d"/>
  <path d="M7 28 16 8l9 20" fill="none" stroke="#e3b552" stroke-width="3" stroke-linecap="round"/>
  <circle cx="16" cy="8" r="4" fill="#e3b552"/>
</svg>
