<svg xmlns="http://www.w3.org/2000/svg" viewBox="0 0 32 32">
  <path d="M10 18q-1 9-8 6M14 20q0 8-4 10M18 20q0 8 4 10M22 18q1 9 8 6" fill="none" stroke="#f58a5e" stroke-width="4" stroke-linecap="round"/>
  <ellipse cx="16" cy="12" rx="10" ry="11" fill="#f58a5e"/>
  <path d="M11 16h2M19 16h2" stroke="#231a2b" stroke-width="3" stroke-linecap="round"/>
</svg>
