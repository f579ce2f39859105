<svg xmlns="http://www.w3.org/2000/svg" viewBox="0 0 32 32">
  <g transform="rotate(-12 16 20)">
    <path fill="#f3dc9a" stroke="#46301f" d="M7 13h18v12H7z"/>
    <path fill="#5d7187" d="M3 14 16 3l13 11z"/>
    <path fill="#c8553d" d="M14 17h5v8h-5z"/>
  </g>
  <path fill="#d6452b" d="M22 24h5v5h2v3h-9v-3h2z"/>
</svg>
