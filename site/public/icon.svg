<svg xmlns="http://www.w3.org/2000/svg" viewBox="0 0 32 32">
  <path d="M4 24v-7a12 13 0 0 1 24 0v7z" fill="#cf4a62"/>
  <rect x="3" y="22" width="26" height="7" rx="2.5" fill="#f2b5b9"/>
  <path d="M16 19l-4-4a2.3 2.3 0 0 1 4-2.5a2.3 2.3 0 0 1 4 2.5z" fill="#fff"/>
</svg>
