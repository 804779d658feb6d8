<svg xmlns="http://www.w3.org/2000/svg" viewBox="0 0 32 32">
  <rect width="32" height="32" rx="7" fill="#1b535c"/>
  <path d="M13 24 6 18M13 18 10 8M16.5 17V5M19.5 18 22 7M21 21l6-8" stroke="#ffc59e" stroke-width="3.4" stroke-linecap="round"/>
  <rect x="11" y="15" width="12" height="14" rx="5" fill="#ffc59e"/>
</svg>
