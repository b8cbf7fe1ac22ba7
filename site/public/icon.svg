<svg xmlns="http://www.w3.org/2000/svg" viewBox="0 0 32 32">
  <path d="M3 22Q20 22 23 7l-1-4h4l1 4Q34 32 4 27Z" fill="#e4dc45" stroke="#2c4f1c" stroke-width="2" stroke-linejoin="round"/>
</svg>
