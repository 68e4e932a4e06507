<svg xmlns="http://www.w3.org/2000/svg" viewBox="-1 -6 32 32">
  <rect x="-1" y="-6" width="32" height="32" rx="6" fill="#1f4a44"/>
  <path d="M4 1c3 3 7 9 13 11 4 1 9 2 11 6H16c-3-2-5-7-9-9L6 18H4L3 8C2 5 3 3 4 1z" fill="#e2b455"/>
</svg>
