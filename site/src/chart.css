.chart { --roll-height: clamp(8rem, 100vh - 39.4rem, 15rem); display: grid; grid-template-columns: 20.5rem minmax(0, 1fr); gap: 0.7rem; }
section { padding: 0.6rem 0.75rem 0.5rem; border: 1px solid var(--edge); border-radius: 1rem; background: var(--panel); }

h2 { display: flex; align-items: baseline; gap: 0 0.7rem; margin: 0 0 0.3rem; font-size: 1.05rem; letter-spacing: 0; white-space: nowrap; }
h2 small { color: var(--faint); font: 0.85rem var(--font-sans); }

.title, .foot { display: flex; align-items: center; gap: 0.15rem; height: 1.4rem; color: var(--faint); font-size: 0.78rem; white-space: nowrap; }
.foot :global(svg) { flex: none; width: 0.85rem; height: 0.85rem; }
.caution, h2 .caution { color: var(--moved); font-weight: 700; }
.warning, h2 .warning { color: var(--loss); font-weight: 700; }

.ranges { display: grid; grid-template-columns: repeat(8, minmax(0, 1fr)); }
.range { display: grid; justify-items: center; gap: 0; padding: 0; border-radius: 0.4rem; cursor: help; }
.range .title { color: var(--voice); font-weight: 600; }
.range .foot { color: var(--ink); }
.range.tried { background: #ffffff1c; }
.range:disabled { opacity: 1; cursor: default; }
.range:disabled :is(.title, .span, .foot) { opacity: 0.28; }
.track { position: relative; width: 1.65rem; height: var(--roll-height); }

.span {
  position: absolute;
  inset-inline: 0;
  display: grid;
  align-content: space-between;
  padding-block: 0.15rem;
  border-radius: 0.35rem;
  background: var(--voice);
  color: var(--night);
  font: 600 0.62rem/1 var(--font-sans);
  text-align: center;
}

/* It stays bright while the rest of a neighbor's bar is dimmed. */
.echo {
  position: absolute;
  inset-inline: -0.15rem;
  translate: 0 -50%;
  padding-block: 0.1rem;
  border: 1px solid var(--ink);
  border-radius: 1rem;
  background: var(--voice);
  box-shadow: 0 0 0.5rem var(--voice);
  color: var(--night);
  font: 700 0.62rem/1 var(--font-sans);
  text-align: center;
}

ol { display: flex; gap: 0.4rem; margin: 0; padding: 0; list-style: none; }
.verse { flex: 1 1 0; min-width: 0; margin: 0; transition: flex-grow 0.5s; }
.verse.current { flex-grow: 2; }
.verse.current .title { color: var(--lamp); font-weight: 700; }
.verse.past { opacity: 0.8; }

/* Moved notes have a line of their own. It's there even when empty, so the chart keeps still. */
.verse .foot { display: grid; grid: 1rem 1rem / minmax(0, 1fr) auto; gap: 0 0.2rem; height: auto; padding: 0.2rem 0.2rem 0.1rem 0.1rem; line-height: 1rem; text-align: end; }
.fate { display: contents; }
.fate .caution { grid-area: 2 / 1 / 3 / 3; }
.phrase { display: flex; align-items: center; gap: 0.15rem; }
.phrase :global(svg) { flex-shrink: 1; min-width: 0; }

@media (max-width: 70rem) {
  .chart { --roll-height: 8rem; grid-template-columns: minmax(0, 1fr); }
  .verses { order: -1; }
  .verse.current { flex-grow: 1; }
}

@media (max-width: 46rem) {
  .verses { --roll-height: 4.5rem; }
  .verses h2 { display: grid; white-space: normal; }
  .summary { min-height: 2.1rem; }
  .verse .foot { font-size: 0.7rem; }
  ol { display: grid; grid-template-columns: repeat(4, minmax(0, 1fr)); gap: 0.1rem 0.4rem; }
}
