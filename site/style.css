@import "stet/look";

@palette { color: #f2b84b; gray: cool }

:root {
  --font-heading: "Iowan Old Style", "Palatino Linotype", Palatino, Georgia, "Liberation Serif", serif;
  --night: #0b1026;
  --panel: #141b3a;
  --edge: #ffffff1a;
  --ink: #eef0fb;
  --faint: #a3abd0;
  --lamp: #ffcf6e;
  --loss: #ff6b76;
  --moved: #9fe3ff;
}

/* It's always night here, so the look's own parts take the same blues. */
main.dark {
  --background: #0b1026;
  --card: #141b3a;
  --popover: #1a2248;
  --secondary: #2a3363;
  --muted: #232b57;
  --accent: #2a3363;
}

html, body { background: var(--night); color: var(--ink); }

main { display: grid; grid-template-columns: minmax(0, 1fr); gap: 0.7rem; max-width: 78rem; margin: 0 auto; padding: 0.7rem 1rem 1rem; background: none; outline: none; }
main > header { display: flex; flex-wrap: wrap; align-items: center; justify-content: space-between; gap: 0.3rem 1rem; }
hgroup { display: flex; flex-wrap: wrap; align-items: baseline; gap: 0 0.9rem; }
h2 { font-family: var(--font-heading); }
h1 { font-size: 1.6rem; color: var(--lamp); }
hgroup p { margin: 0; color: var(--faint); font: italic 1.05rem var(--font-heading); }

.stage { overflow: clip; border: 1px solid var(--edge); border-radius: 1rem; background: var(--panel); }
.apron { display: grid; grid-template-columns: minmax(0, 1fr) 16rem; align-items: center; gap: 0.5rem 2rem; padding: 0.7rem 1.25rem 0.4rem; }

/* It lies over the sky, so nothing moves when it goes. A short window opens scrolled to the big
   button, and it stays in view there too. */
.notice { position: sticky; top: 0; z-index: 1; height: 0; padding-inline: 0.5rem; }
.notice p { width: fit-content; margin: 0 auto; padding: 0.4rem 0.9rem; translate: 0 0.5rem; border: 1px solid var(--lamp); border-radius: 0.6rem; background: var(--panel); text-align: center; }

@media (max-width: 46rem) {
  main { gap: 0.5rem; padding: 0.5rem; }
  h1 { font-size: 1.3rem; }
  .apron { grid-template-columns: minmax(0, 1fr); padding-inline: 0.75rem; }
}
