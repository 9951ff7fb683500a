<svg xmlns="http://www.w3.org/2000/svg" viewBox="0 0 32 32">
  <rect x="1" y="3" width="30" height="28" rx="7" fill="#0a4d41"/>
  <rect x="1" y="1" width="30" height="26" rx="7" fill="#0f7564"/>
  <path d="M7 19c2-12 14-12 17 0m-5-3 5 3 3-5" fill="none" stroke="#fff" stroke-width="2.4" stroke-linecap="round" stroke-linejoin="round"/>
</svg>
