.board {
  position: absolute;
  inset: 0;
  container-type: size;
  overflow: clip;
}

.sheet {
  position: absolute;
  top: 50%;
  left: 50%;
  width: 100cqmin;
  aspect-ratio: 1;
  translate: -50% -50%;
}

svg {
  position: absolute;
  inset: 0;
  width: 100%;
  height: 100%;
  overflow: visible;
}
