<svg xmlns="http://www.w3.org/2000/svg" viewBox="0 0 32 32">
  <rect width="32" height="32" rx="7" fill="#43864a"/>
  <circle cx="11" cy="21" r="7" fill="#fffdf4"/>
  <circle cx="21" cy="11" r="7" fill="#e5402f"/>
</svg>
