.scene { position: relative; overflow: hidden; container-type: size }

.world {
  position: absolute;
  bottom: -1px;
  left: 50%;
  width: min(108cqw, 225cqh);
  aspect-ratio: 1200 / 560;
  translate: -50%;
}

@container (aspect-ratio < 1.1) {
  .world { transition: width 1.5s, translate 1.5s }
  .close-up { width: min(250cqw, 200cqh); translate: calc(-100% * clamp(0.2, var(--focus), 0.8)) }
}

.springs, .shaded, .layer { position: absolute; inset: 0; will-change: transform }
.springs { transform-origin: 50% 90% }
.shaded { filter: brightness(calc(1 - 0.25 * var(--dusk))); transition: filter 4s }
.layer { width: 100%; height: 100%; overflow: visible }
