svg {
  position: absolute;
  inset: 0;
  width: 100%;
  height: 100%;
  fill: none;
  stroke: var(--foreground);
  pointer-events: none;
}

.rim { stroke-width: 2; opacity: 0; transition: opacity 120ms }
.rim.gripped { opacity: 0.35 }
.rim.selected { opacity: 0.8 }
.rim.resizing { stroke-width: 5; opacity: 0.8 }

.bead { fill: var(--foreground); stroke: var(--chrome); stroke-width: 1.5 }
.splash { stroke-width: 3; opacity: 0; animation: splash 600ms ease-out }

@keyframes splash {
  from { opacity: 1; scale: 0.1 }
}

@media (prefers-reduced-motion: reduce) {
  .splash { animation: none }
}
