<svg xmlns="http://www.w3.org/2000/svg" viewBox="0 0 32 32">
  <path d="M10 20q-1 8-7 6M14 21q0 7-3 8M18 21q0 7 3 8M22 20q1 8 7 6" fill="none" stroke="#f0678f" stroke-width="4" stroke-linecap="round"/>
  <circle cx="16" cy="14" r="10" fill="#f0678f"/>
  <path d="M8 9 6 3q10-5 20 0l-2 6z" fill="#27435a"/>
  <g fill="#22394a" stroke="#fff" stroke-width="1.5"><circle cx="12" cy="15" r="2.3"/><circle cx="20" cy="15" r="2.3"/></g>
</svg>
