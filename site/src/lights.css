div {
  position: absolute;
  top: 0;
  width: 50%;
  height: 100%;
  background: radial-gradient(closest-side, currentColor, color-mix(in srgb, currentColor 25%, transparent) 55%, transparent);
  transition: opacity 0.15s;
  will-change: opacity;
}
