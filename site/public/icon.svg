<svg xmlns="http://www.w3.org/2000/svg" viewBox="0 0 32 32" stroke="#23439b" stroke-width="1.8" stroke-linejoin="round" stroke-linecap="round">
  <path d="M3 17 4 2l10 7h4l10-7 1 15Z" fill="#f3c13f"/>
  <ellipse cx="16" cy="19" rx="13.5" ry="11" fill="#fff"/>
  <path d="M8 18q2.5 3 5 0m6 0q2.5 3 5 0m-9 5h2" fill="none"/>
</svg>
