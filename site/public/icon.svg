<svg xmlns="http://www.w3.org/2000/svg" viewBox="0 0 32 32">
  <path d="M12 2h8v11c7 4 7 17 0 17h-8c-7 0-7-13 0-17z" fill="#cc6a3b" stroke="#3b2a22" stroke-width="2" stroke-linejoin="round"/>
  <path d="M10 20h12c0 4-1 7-3 7h-6c-2 0-3-3-3-7z" fill="#9bcb55"/>
</svg>
