/* A creature waits for the leaves to close, and then pops out of them. */
.arrival { animation: arrive 0.5s 0.5s cubic-bezier(0.3, 1.7, 0.6, 1) backwards }

@keyframes arrive { from { scale: 0 } }

@media (prefers-reduced-motion: reduce) {
  .dancer { transform: none }
}
