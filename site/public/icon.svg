<svg xmlns="http://www.w3.org/2000/svg" viewBox="0 0 32 32" fill="none" stroke-width="4" stroke-linecap="round" stroke-linejoin="round">
  <path d="M3 13h5M29 5H8v16h8M29 15H16v12h3" stroke="#1f6f5c"/>
  <path d="M21 27h8M21 5h8" stroke="#ee8a1f"/>
</svg>
