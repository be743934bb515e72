<svg xmlns="http://www.w3.org/2000/svg" viewBox="0 0 32 32">
  <rect width="32" height="32" rx="7" fill="#27407a"/>
  <path d="M19 17V31M19 17L3 16M19 17L27 4M19 17L27 28" stroke="#fdf7ee" stroke-width="2.2" stroke-linecap="round"/>
  <path d="M9 12L4 4Q9 6 11 3Q12 7 13 12Z" fill="#ffab5c"/>
  <path d="M2 21Q3 11 10 11Q15 11 17 15H7Q4 16 2 21Z" fill="#e8553d"/>
</svg>
