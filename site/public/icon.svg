<svg xmlns="http://www.w3.org/2000/svg" viewBox="0 0 32 32">
  <rect width="32" height="32" rx="8" fill="#11524d"/>
  <path d="M7 7h8v8H7zM17 7h8v8h-8zM7 17h8v8H7z" fill="#d5f0ea"/>
  <path d="M18 18h6v6h-6z" fill="none" stroke="#ffc861" stroke-width="2"/>
</svg>
