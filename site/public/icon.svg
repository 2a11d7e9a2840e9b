<svg xmlns="http://www.w3.org/2000/svg" viewBox="0 0 32 32">
  <path d="M16 1c11 9 11 21 0 21C7 22 6 14 10 8c2 4 6 2 6-7z" fill="#ff7a24"/>
  <rect x="2" y="23" width="28" height="8" rx="3" fill="#94673f"/>
</svg>
