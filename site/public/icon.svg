<svg xmlns="http://www.w3.org/2000/svg" viewBox="0 0 32 32">
  <rect width="32" height="32" rx="7" fill="#e9a37c"/>
  <rect x="8" width="16" height="32" fill="#c6e9e0"/>
  <circle cx="16" cy="16" r="5.5" fill="#0c7066"/>
</svg>
