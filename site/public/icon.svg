<svg xmlns="http://www.w3.org/2000/svg" viewBox="0 0 32 32">
  <rect width="32" height="32" rx="7" fill="#35190c"/>
  <path d="M6 26C4 14 14 4 26 6c2 12-8 22-20 20z" fill="#e8b95a"/>
  <path d="M6 26C9 17 17 9 26 6M6 26c9-3 17-11 20-20" fill="none" stroke="#35190c" stroke-width="1.3"/>
</svg>
