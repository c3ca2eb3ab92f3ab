.controls { display: grid; gap: 0.25rem; align-content: center; }
.minor { display: flex; justify-content: center; gap: 0.25rem; }

.press {
  position: relative;
  overflow: hidden;
  height: 3.5rem;
  border-radius: 0.9rem;
  background: var(--lamp);
  color: #241604;
  font: 700 1.2rem var(--font-heading);
  font-variant-numeric: tabular-nums;
  text-align: center;
  cursor: pointer;
  touch-action: manipulation;
  user-select: none;
}

.press.at-door { background: var(--holder); box-shadow: 0 0 1.6rem -0.3rem var(--holder); }
.press[aria-disabled="true"] { background: #ffffff12; color: var(--faint); font-weight: 400; opacity: 1; cursor: default; }

/* This burns down as the beats at a doorstep run out. */
.fuse { position: absolute; inset: auto auto 0 0; height: 0.35rem; background: #24160499; }
