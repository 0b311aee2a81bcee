.firefly {
  position: absolute;
  width: 5px;
  height: 5px;
  border-radius: 50%;
  background: #fbffc2;
  box-shadow: 0 0 10px 4px #e3ff6b99;
  opacity: 0;
  animation: wander ease-in-out infinite;
}

.spike { stroke: #4a1d5e; animation: puff 0.7s cubic-bezier(0.3, 1.6, 0.6, 1) backwards }

.toot { animation: puff 0.25s cubic-bezier(0.3, 1.6, 0.6, 1) }
.toot path { fill: var(--cream); stroke: var(--ink); stroke-width: 3; stroke-linejoin: round }
.toot text { fill: var(--ink); font: italic 700 36px var(--font-heading); text-anchor: middle }

@keyframes puff { from { scale: 0 } }

@keyframes wander {
  40%, 60% { opacity: 1 }
  to { translate: var(--drift) -40px }
}
