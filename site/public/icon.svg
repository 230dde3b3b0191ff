<svg xmlns="http://www.w3.org/2000/svg" viewBox="-24 -1 48 48">
  <path d="M-4 9C-20 19-25 45-11 45H11C25 45 20 19 4 9L8 1H-8Z" fill="#e9b44c" stroke="#4a2c1e" stroke-width="2"/>
  <path d="M-5 9H5" stroke="#b3372f" stroke-width="4" stroke-linecap="round"/>
</svg>
