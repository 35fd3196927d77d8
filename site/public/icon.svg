<svg xmlns="http://www.w3.org/2000/svg" viewBox="0 0 32 32">
  <rect width="32" height="32" rx="7" fill="#1f5f8b"/>
  <rect x="6" y="7" width="20" height="5" rx="1.5" fill="#fdeeab"/>
  <rect x="6" y="14" width="12" height="5" rx="1.5" fill="#d3e8fb"/>
  <rect x="6" y="21" width="16" height="5" rx="1.5" fill="#d9f2d5"/>
</svg>
