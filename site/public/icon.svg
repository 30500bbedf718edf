<svg xmlns="http://www.w3.org/2000/svg" viewBox="-4 -4 32 32">
  <rect x="-4" y="-4" width="32" height="32" rx="8" fill="#1f7a4d"/>
  <path d="M2 19 11 9v10L22 5v14" fill="none" stroke="#fff" stroke-width="2.6" stroke-linecap="round" stroke-linejoin="round"/>
</svg>
