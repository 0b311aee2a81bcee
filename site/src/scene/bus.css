.paint { filter: brightness(calc(1 - 0.25 * var(--dusk))); transition: filter 4s }

text {
  fill: var(--ink);
  font: 700 27px "Arial Narrow", "Liberation Sans Narrow", Arial, sans-serif;
  letter-spacing: 4px;
  text-anchor: middle;
}

.glass, .seat { transition: fill 1.5s }
.glass { fill: #24343f }
.seat { fill: #3f5f5a }
.lit .glass { fill: #ffdf94 }
.lit .seat { fill: #e9b565 }
