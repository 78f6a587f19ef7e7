<svg xmlns="http://www.w3.org/2000/svg" viewBox="-16 -16 32 32">
  <circle cx="-8" r="7.5" fill="#406de7"/>
  <circle cy="-8" r="7.5" fill="#8ed1f5"/>
  <circle cx="8" r="7.5" fill="#ee4f99"/>
  <circle cy="8" r="7.5" fill="#ba94e1"/>
  <circle r="3" fill="#fffbe6"/>
</svg>
