<svg xmlns="http://www.w3.org/2000/svg" viewBox="0 0 32 32">
  <rect width="32" height="32" rx="8" fill="#0d6b62"/>
  <rect x="4" y="13" width="5" height="7" rx="2" fill="#f4a9c0"/>
  <rect x="10.5" y="9" width="11" height="14" rx="3" fill="#fff"/>
  <rect x="23" y="13" width="5" height="7" rx="2" fill="#f6c667"/>
</svg>
