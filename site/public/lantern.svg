<svg xmlns="http://www.w3.org/2000/svg" viewBox="0 0 32 32">
  <rect width="32" height="32" rx="7" fill="#141b3a"/>
  <path d="M12 9q4-9 8 0M9 10h14M11 27h10" fill="none" stroke="#eef0fb" stroke-width="2" stroke-linecap="round"/>
  <path d="M10 12h12l-1.5 13h-9z" fill="#ffcf6e"/>
</svg>
