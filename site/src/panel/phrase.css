.phrase { width: min(40rem, 100%); min-width: 0; overflow: visible; stroke-linecap: round }
.runner { stroke: #335c42; stroke-width: 3 }
.ring { fill: var(--soil); stroke: var(--amber); stroke-width: 4 }
.hit { fill: var(--shoot); stroke: var(--soil); stroke-width: 1.5 }
.miss { stroke: var(--coral); stroke-width: 4 }
.now { fill: #fbffc2; stroke: #e3ff6b44; stroke-width: 12 }

.tightness { display: flex; align-items: center; gap: min(5px, 1vw); max-width: 100% }
.tightness i { background: #2a4a37; transition: background 0.15s }
.turn { width: 6px; height: 14px; border-radius: 3px; rotate: 20deg }
.berry { flex: none; width: 13px; height: 13px; border-radius: 50% }
.turn + .berry { margin-left: 6px }
.turn.done { background: var(--shoot) }
.berry.done { background: #e37bf0 }
