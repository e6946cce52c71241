<svg xmlns="http://www.w3.org/2000/svg" viewBox="0 0 32 32">
  <rect width="32" height="32" rx="7" fill="#b4245f"/>
  <path d="M9 9v14M14 9v14M19 9v14M24 9v14M6 20l21-8" stroke="#fbf7ef" stroke-width="2.4" stroke-linecap="round"/>
</svg>
