<svg xmlns="http://www.w3.org/2000/svg" viewBox="0 0 32 32">
  <path d="M0 0h32v32H0z" fill="#ffdc7a"/>
  <path d="M0 0h32v10H16v12H0z" fill="#a9d3fa"/>
  <path d="M0 22h16V10h16" fill="none" stroke="#cf2e4e" stroke-width="6" stroke-linejoin="round"/>
</svg>
