.eyepiece {
  grid-area: eyepiece;
  position: relative;
  aspect-ratio: 1;
  margin: 14px;
  border-radius: 50%;
  overflow: hidden;
  background: #06141c;
  box-shadow: 0 0 0 9px #020405, 0 0 0 10px #e6c98a99, 0 0 0 13px #6f5a30, 0 0 0 14px #000, 0 0 110px 20px #2b8c9422;
  user-select: none;
}

canvas { display: block; width: 100%; height: 100%; cursor: grab; touch-action: none }
canvas:active { cursor: grabbing }
canvas.measuring { cursor: crosshair }

.shutter {
  position: absolute;
  inset: 0;
  border-radius: 50%;
  box-shadow: inset 0 0 36px 8px #000b, 0 0 0 100vmax #000;
  pointer-events: none;
}

@media (prefers-reduced-motion: no-preference) {
  .shutter { animation: swing 0.35s ease-out }
}

@keyframes swing { from { translate: 70% -15% } }
