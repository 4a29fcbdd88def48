<svg xmlns="http://www.w3.org/2000/svg" viewBox="0 0 32 32">
  <rect width="32" height="32" rx="8" fill="#146b66"/>
  <circle cx="12" cy="16" r="6.5" fill="none" stroke="#fdf8ea" stroke-width="2.5"/>
  <circle cx="20" cy="16" r="6.5" fill="none" stroke="#f6d98f" stroke-width="2.5"/>
</svg>
