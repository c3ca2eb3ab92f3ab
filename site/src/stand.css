.stand { display: grid; align-content: center; min-height: 5.4rem; }
h2 { margin: 0 0 0.2rem; font-size: 1.35rem; letter-spacing: 0; }
p { margin: 0; }
.prompt p { max-width: 44rem; color: var(--faint); font-size: 0.95rem; }

.words { display: grid; grid: auto auto / auto-flow 1fr; gap: 0.2rem 1.5rem; color: #8089b5; font: clamp(1.05rem, 1.8vw, 1.5rem) / 1.3 var(--font-heading); }
.words span { transition: color 120ms; }
.sung { color: var(--voice); }
.moved { font-style: italic; text-decoration: underline wavy var(--moved) 1px; text-underline-offset: 0.15em; }
del { background: none; color: var(--loss); text-decoration: line-through; }

@media (max-width: 62rem) {
  .words { grid: none; gap: 0; line-height: 1.28; }
}

@media (max-width: 46rem) {
  .stand { text-align: center; }
  h2 { font-size: 1.15rem; }
}
