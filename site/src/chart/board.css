.board {
  position: absolute;
  inset: 0;
  container-type: size;
  overflow: clip;
  cursor: pointer;
  user-select: none;
  touch-action: manipulation;
  -webkit-tap-highlight-color: transparent;
}

.sheet {
  position: absolute;
  top: 50%;
  left: 50%;
  aspect-ratio: 1;
  transition: translate 0.7s ease-out, width 0.7s ease-out;
}

@media (prefers-reduced-motion: reduce) {
  .sheet { transition: none }
}

svg {
  position: absolute;
  inset: 0;
  width: 100%;
  height: 100%;
  overflow: visible;
  will-change: transform;
}

.faint { opacity: 0.22 }

.dusk {
  position: absolute;
  inset: 0;
  background: radial-gradient(circle, #ff9a3c26 25%, #b8485a55 65%, #251a4d99);
  transition: opacity 0.7s;
  will-change: opacity;
  pointer-events: none;
}
