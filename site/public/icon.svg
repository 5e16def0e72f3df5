<svg xmlns="http://www.w3.org/2000/svg" viewBox="-54 -10 112 112">
  <path d="M18 11C48 0 62 32 40 50" fill="none" stroke="#b17823" stroke-width="9"/>
  <path d="M-21 0Q-15 9-17 17C-52 28-52 76-22 94Q0 99 22 94C52 76 52 28 17 17Q15 9 21 0Z" fill="#e39a2d"/>
  <ellipse rx="24" ry="7" fill="#45b4e6" stroke="#b17823" stroke-width="4"/>
</svg>
