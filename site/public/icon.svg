<svg xmlns="http://www.w3.org/2000/svg" viewBox="0 0 32 32">
  <rect width="32" height="32" rx="7" fill="#0c2433"/>
  <path d="M16 28V14l-3-7m3 7 4-7m-4 16q-8-1-9-10m9 8q8-1 9-8" fill="none" stroke="#ff3d71" stroke-width="3.5" stroke-linecap="round"/>
  <path d="M13 7h.01M20 7h.01M7 13h.01M25 13h.01" stroke="#ffd45e" stroke-width="4.5" stroke-linecap="round"/>
</svg>
