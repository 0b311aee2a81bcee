<svg xmlns="http://www.w3.org/2000/svg" viewBox="-33 -22 66 66">
  <path d="M0 0C-16 8-12 24 0 33C12 24 16 8 0 0C-6-15-22-11-31 2C-20 13-6 13 0 0C6-15 22-11 31 2C20 13 6 13 0 0" fill="#7fc63c" stroke="#123521" stroke-width="2"/>
</svg>
