/* layouts.css changes these for smaller windows. */

#advice {
  position: absolute;
  inset: 0 0 auto;
  padding: 1rem 1rem 2rem;
  background: linear-gradient(#12070d90, transparent);
  text-shadow: 0 0 6px #12070d, 0 0 12px #12070d;
  text-wrap: balance;
  text-align: center;
  pointer-events: none;
}

h2 { font-size: clamp(1.2rem, 4vmin, 2.2rem) }
p { margin: 0.15rem 0 0; color: #f4e3d0; font-size: clamp(0.8rem, 2vmin, 1.1rem) }
