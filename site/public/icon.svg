<svg xmlns="http://www.w3.org/2000/svg" viewBox="0 0 32 32">
  <rect width="32" height="32" rx="7" fill="#12332a"/>
  <path d="M4 24V15a12 12 0 0 1 24 0v9a4 4 0 0 1-8 0h-8a4 4 0 0 1-8 0Z" fill="#fff"/>
  <ellipse cx="16" cy="17" rx="7" ry="8" fill="#f8cfae"/>
  <g fill="#26202b">
    <circle cx="13" cy="15" r="1.3"/>
    <circle cx="19" cy="15" r="1.3"/>
    <ellipse cx="16" cy="21" rx="1.8" ry="2.2"/>
  </g>
</svg>
