<svg xmlns="http://www.w3.org/2000/svg" viewBox="0 0 32 32">
  <path d="M10 8l2-4h8l2 4h6a3 3 0 0 1 3 3v14a3 3 0 0 1-3 3H4a3 3 0 0 1-3-3V11a3 3 0 0 1 3-3z" fill="#c8402f"/>
  <circle cx="16" cy="17.5" r="8" fill="#fff6e0"/>
  <circle cx="16" cy="17.5" r="5" fill="#33222b"/>
</svg>
