<svg xmlns="http://www.w3.org/2000/svg" viewBox="-50 -50 100 100">
  <rect x="-50" y="-50" width="100" height="100" rx="20" fill="#173c56"/>
  <path d="M-3 -38V8H-29Q-14 -10 -3 -38ZM4 -27Q20 -12 24 8H4Z" fill="#ffc453"/>
  <path d="M-34 14H35Q30 27 20 32H-23Q-31 26 -34 14Z" fill="#eef3f4"/>
</svg>
