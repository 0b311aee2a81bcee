.leaf {
  stroke: #123521;
  stroke-width: 1.2;
  stroke-linejoin: round;
  animation: sprout 0.45s cubic-bezier(0.3, 1.5, 0.6, 1) backwards;
}

@keyframes sprout { from { scale: 0 } }
