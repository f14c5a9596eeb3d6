<svg xmlns="http://www.w3.org/2000/svg" viewBox="0 0 32 32">
  <rect width="32" height="32" rx="7" fill="#1f3d36"/>
  <path d="M5 14q7-5 11 6q4-11 11-6" fill="none" stroke="#f3e9cf" stroke-width="3" stroke-linecap="round" stroke-linejoin="round"/>
</svg>
