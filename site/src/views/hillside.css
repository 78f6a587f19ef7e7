figure { position: relative; margin: 0 }
.frame { border-radius: 1.1rem }

canvas {
  display: block;
  width: 100%;
  aspect-ratio: 4 / 3;
  border-radius: inherit;
  box-shadow: 0 0.4rem 1.4rem #2b24401f;
  touch-action: manipulation;
  -webkit-tap-highlight-color: transparent;
}

canvas.on-tile { cursor: pointer }
canvas.carrying { cursor: grabbing }

figcaption {
  position: absolute;
  inset: auto 0 1.4%;
  font-size: clamp(0.7rem, 2cqw, 0.9rem);
  text-align: center;
  pointer-events: none;
}

span { padding: 0.2rem 0.8rem; border-radius: 1rem; background: #1f2a3ccc; color: white }
