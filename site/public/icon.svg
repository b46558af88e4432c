<svg xmlns="http://www.w3.org/2000/svg" viewBox="0 0 32 32">
  <rect width="32" height="32" rx="8" fill="#d6362b"/>
  <path d="M4 23C9 23 9 9 15 9S21 20 28 20M10 16V28M15 9V28M21 16V28" fill="none" stroke="#fff" stroke-width="2.5" stroke-linecap="round"/>
</svg>
