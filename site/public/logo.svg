<svg xmlns="http://www.w3.org/2000/svg" viewBox="0 0 32 32">
  <rect x="5" y="2" width="21" height="8" rx="1.5" fill="#c9522b" transform="rotate(-5 16 6)"/>
  <rect x="6" y="12" width="21" height="8" rx="1.5" fill="#8556b5"/>
  <rect x="5" y="22" width="21" height="8" rx="1.5" fill="#1a7fae" transform="rotate(5 16 26)"/>
</svg>
