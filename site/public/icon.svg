<svg xmlns="http://www.w3.org/2000/svg" viewBox="0 0 32 32">
  <rect width="32" height="32" rx="7" fill="#090b18"/>
  <path d="M19 16C13 3 3 7 3 16s10 13 16 0c4-8 10-6 10 0s-6 8-10 0" fill="none" stroke="#9a7bff" stroke-width="2"/>
  <circle cx="10" cy="16" r="3.5" fill="#ff9d42"/>
  <circle cx="25" cy="16" r="1.8" fill="#a9d4ff"/>
</svg>
