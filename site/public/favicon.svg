<svg xmlns="http://www.w3.org/2000/svg" viewBox="-34 -40 68 68" stroke="#3a2a3c" stroke-width="3" stroke-linejoin="round">
  <path fill="#f8d38a" d="M -26 -10 H 28 V 20 H -26 Z"/>
  <path stroke="#d63c6e" stroke-width="5" d="M -24 8 H 26"/>
  <path fill="#ff9cc0" d="M -28 -10 L 16 -30 q 14 2 14 20 q -2 12 -10 4 q -6 10 -12 0 q -8 8 -14 0 q -10 8 -22 -4 Z"/>
</svg>
