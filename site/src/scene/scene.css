.scene { position: relative; overflow: hidden; container-type: size }

.world {
  position: absolute;
  bottom: -1px;
  left: 50%;
  width: min(108cqw, 225cqh);
  aspect-ratio: 1200 / 560;
  transform: translateX(-50%);
}

.layer {
  position: absolute;
  inset: 0;
  width: 100%;
  height: 100%;
  overflow: visible;
  will-change: transform;
}
