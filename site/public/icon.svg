<svg xmlns="http://www.w3.org/2000/svg" viewBox="-16 -16 32 32">
  <circle r="15" fill="#150d33" stroke="#e3bc72" stroke-width="2"/>
  <path d="M2 0Q8-6 13 0Q8 6 2 0Z" fill="#ff7849" transform="rotate(0)"/>
  <path d="M2 0Q8-6 13 0Q8 6 2 0Z" fill="#2cd3f0" transform="rotate(45)"/>
  <path d="M2 0Q8-6 13 0Q8 6 2 0Z" fill="#ffab24" transform="rotate(90)"/>
  <path d="M2 0Q8-6 13 0Q8 6 2 0Z" fill="#ec6bff" transform="rotate(135)"/>
  <path d="M2 0Q8-6 13 0Q8 6 2 0Z" fill="#ff7849" transform="rotate(180)"/>
  <path d="M2 0Q8-6 13 0Q8 6 2 0Z" fill="#2cd3f0" transform="rotate(225)"/>
  <path d="M2 0Q8-6 13 0Q8 6 2 0Z" fill="#ffab24" transform="rotate(270)"/>
  <path d="M2 0Q8-6 13 0Q8 6 2 0Z" fill="#ec6bff" transform="rotate(315)"/>
</svg>
