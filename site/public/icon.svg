<svg xmlns="http://www.w3.org/2000/svg" viewBox="0 0 32 32">
  <rect width="32" height="32" rx="6" fill="#14172b"/>
  <path d="M0 23q8-7 16 3q8-10 16-3v3a6 6 0 0 1-6 6H6a6 6 0 0 1-6-6z" fill="#b4623a"/>
  <path d="M16 3l11 11-11 11L5 14z" fill="#dcc7a1"/>
  <circle cx="16" cy="14" r="2.2" fill="#5c3d12"/>
</svg>
