<svg xmlns="http://www.w3.org/2000/svg" viewBox="0 0 32 32">
  <rect width="32" height="32" rx="7" fill="#a8431c"/>
  <path d="M8 7h4C4 20 10 25 16 25s12-5 4-18h4" fill="none" stroke="#fdf9f1" stroke-width="4" stroke-linecap="round" stroke-linejoin="round"/>
</svg>
