.outer { fill: #8d918a; stroke: #535b58; stroke-width: 1.2 }
.bluffed .outer { fill: none; stroke: var(--sauce); stroke-width: 2; stroke-dasharray: 4 3 }
.bluffed g { display: none }
