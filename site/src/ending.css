.ending { display: grid; gap: 0.4rem; padding-bottom: 0.3rem; }
h2 { margin: 0; font-size: 1.35rem; letter-spacing: 0; outline: none; }
ul { display: flex; flex-wrap: wrap; gap: 0.4rem 2rem; margin: 0; padding: 0; list-style: none; }
li { display: grid; grid-template-columns: auto 1fr; gap: 0 0.6rem; margin: 0; font-size: 0.9rem; line-height: 1.25; }
.figure, details { color: var(--faint); font-size: 0.85rem; }
details { padding: 0; border: 0; }
summary { width: fit-content; min-height: 0; padding: 0; gap: 0.5rem; }
details p { margin: 0.2rem 0 0; color: var(--ink); }

.star { grid-row: span 2; align-self: center; color: #5b6491; }
.star :global(svg) { display: block; width: 1.9rem; height: 1.9rem; }
.earned .star { color: var(--lamp); filter: drop-shadow(0 0 0.4rem #ffcf6e88); }
.earned .star :global(svg) { fill: currentColor; }

.next { display: grid; grid-template-columns: 1fr 1fr; gap: 0.4rem; }
.next .ghost { grid-column: span 2; }
