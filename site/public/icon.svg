<svg xmlns="http://www.w3.org/2000/svg" viewBox="0 0 48 48">
  <rect width="48" height="48" rx="10" fill="#0b3340"/>
  <path fill="#f7f3ee" stroke="#8d918a" stroke-width="3" d="M24 7C29 9 37 21 37 30S31 42 24 42 11 39 11 30 19 9 24 7Z"/>
  <path fill="#e4c9a0" stroke="#7a6450" d="M24 15C29 17 33 24 33 31S28 38 23 38 15 35 15 30 20 26 20 22 21 15 24 15Z"/>
</svg>
