.paint { filter: brightness(calc(1 - 0.25 * var(--dusk))); transition: filter 4s }

.school { --coat: #f7b21b; --roof: #fdeec4; --skirt: #dd9214; --shine: #ffd968; --arch: #c9820f; --hub: #e0a020; --trim: var(--ink) }
.church { --coat: #e9eef0; --roof: #7fb0dc; --skirt: #6c9fd0; --shine: #ffffff; --arch: #4f82b8; --hub: #c9d6df; --trim: #24477a }
.tour { --coat: #7a3a9a; --roof: #d5d3e0; --skirt: #d8477e; --shine: #b57ad0; --arch: #a82f60; --hub: #d5d3e0; --trim: #ffd968 }

.coat { fill: var(--coat) }
.roof { fill: var(--roof) }
.skirt { fill: var(--skirt) }
.shine { stroke: var(--shine) }
.arch { stroke: var(--arch) }
.hub { fill: var(--hub) }
.stripes { stroke: var(--trim) }

text {
  fill: var(--trim);
  font: 700 27px "Arial Narrow", "Liberation Sans Narrow", Arial, sans-serif;
  letter-spacing: 4px;
  text-anchor: middle;
}

.glass, .seat { transition: fill 1.5s }
.glass { fill: #24343f }
.seat { fill: #3f5f5a }
.lit .glass { fill: #ffdf94 }
.lit .seat { fill: #e9b565 }
