<svg xmlns="http://www.w3.org/2000/svg" viewBox="-16 -16 32 32">
  <g transform="rotate(25)" stroke="#0c0a12" stroke-width="2">
    <path d="M -14 0 A 14 14 0 0 1 14 0 Z" fill="#b8214f"/>
    <path d="M -14 0 A 14 14 0 0 0 14 0 Z" fill="#1d55c4"/>
    <path d="M -16 0 H 16" stroke="white"/>
  </g>
</svg>
