.vine {
  fill: none;
  stroke: #8fd445;
  stroke-width: 6;
  stroke-linecap: round;
  stroke-dasharray: 100 101;
  transition: stroke 0.3s;
}

.tight { stroke: #e3ff8f }
.edge { stroke: #173f22; stroke-width: 11 }
.coil { transition: stroke-dashoffset 0.18s ease-out }
.stem { animation: climb 2.5s ease-out }

@keyframes climb { from { stroke-dashoffset: 100 } }
