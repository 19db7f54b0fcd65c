<svg xmlns="http://www.w3.org/2000/svg" viewBox="0 0 32 32">
  <rect width="32" height="32" rx="6" fill="#f8efdf"/>
  <path d="M16 2l7 7-7 7-7-7zM16 16l7 7-7 7-7-7z" fill="#b23a5b"/>
  <path d="M9 9l7 7-7 7-7-7zM23 9l7 7-7 7-7-7z" fill="#8fae8b"/>
</svg>
