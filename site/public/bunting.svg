<svg xmlns="http://www.w3.org/2000/svg" viewBox="0 0 112 16">
  <path d="M3 0h22L14 16z" fill="#df4563"/>
  <path d="M31 0h22L42 16z" fill="#f5c542"/>
  <path d="M59 0h22L70 16z" fill="#6db1ee"/>
  <path d="M87 0h22L98 16z" fill="#8fb97c"/>
</svg>
