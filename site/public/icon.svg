<svg xmlns="http://www.w3.org/2000/svg" viewBox="0 0 32 32">
  <rect width="32" height="32" rx="7" fill="#1c6688"/>
  <g fill="#fdf7ea">
    <rect x="6" y="22" width="13" height="6" rx="1"/>
    <rect x="8.5" y="14.5" width="11" height="6" rx="1" transform="rotate(12 14 17.5)"/>
  </g>
  <path d="M12 5h14v3l-3 4h-8l-3-4z" fill="#f3bd3e" transform="rotate(28 19 9)"/>
</svg>
