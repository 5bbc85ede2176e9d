<svg xmlns="http://www.w3.org/2000/svg" viewBox="0 0 32 32" stroke="#37324a" stroke-width="2" stroke-linejoin="round">
  <rect x="2" y="10" width="28" height="19" rx="2" fill="#fffcf4"/>
  <path d="M2 11 l14 11 l14 -11" fill="none"/>
  <path d="M22 1 q6 7 6 10 a6 6 0 0 1 -12 0 q0 -3 6 -10Z" fill="#2f66ad" stroke="#fff"/>
</svg>
