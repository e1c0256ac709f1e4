<svg xmlns="http://www.w3.org/2000/svg" viewBox="-18 -17 36 36">
  <rect x="-18" y="-17" width="36" height="36" rx="8" fill="#170d2b"/>
  <path d="M0-12C5-16 10-11 10-5C10 4 2 7 0 17C-2 7-10 4-10-5C-10-11-5-16 0-12Z" fill="#ffc629"/>
  <path d="M0-9C3.5-12 7-9 7-5C7 1 2 4 0 10C-2 4-7 1-7-5C-7-9-3.5-12 0-9Z" fill="#e5232f"/>
</svg>
