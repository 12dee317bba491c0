<svg xmlns="http://www.w3.org/2000/svg" viewBox="0 0 32 32">
  <rect width="32" height="32" rx="7" fill="#f2bb2e"/>
  <path d="M9 5l2 13l-2 9M11 18h11l2 9" fill="none" stroke="#26282b" stroke-width="3.5" stroke-linecap="round" stroke-linejoin="round"/>
</svg>
