// An opened oyster. With the class `bluffed`, it's the outline of one that was only shouted.

pub view Oyster(...svg) {
  <svg class="oyster" viewBox="0 0 48 48" aria-hidden="true" ...>
    <path
      class="outer"
      d="M24 2C28 2 29 7 32 10S38 14 38 19 42 25 41 30 40 38 36 41 30 46 24 46 16 44 12 41 8 35 7 30 10 24 10 19 14 13 16 10 20 2 24 2Z"
    />
    <g>
      <path fill="#f7f3ee" d="M24 7C29 9 37 21 37 30S31 42 24 42 11 39 11 30 19 9 24 7Z"/>
      <path
        fill="#e4c9a0"
        stroke="#7a6450"
        d="M24 15C29 17 33 24 33 31S28 38 23 38 15 35 15 30 20 26 20 22 21 15 24 15Z"
      />
      <ellipse cx="26" cy="30" rx="3.5" ry="4.5" fill="#f8ead0"/>
    </g>
  </svg>
}
