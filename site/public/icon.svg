<svg xmlns="http://www.w3.org/2000/svg" viewBox="0 0 32 32">
  <rect width="32" height="32" rx="8" fill="#1f5f6b"/>
  <path d="M7 15l9-8 9 8v10H7z" fill="#fffaf0"/>
  <path d="M13 18h6v7h-6z" fill="#e5833c"/>
</svg>
