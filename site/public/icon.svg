<svg xmlns="http://www.w3.org/2000/svg" viewBox="0 0 32 32">
  <rect width="32" height="32" rx="7" fill="#123a5c"/>
  <path d="M9 17V9h4V5h4v4h3v8z" fill="#fff6e6"/>
  <path d="M3 17h27l-7 9H6z" fill="#e0402f"/>
</svg>
