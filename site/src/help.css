.wide-dialog { width: min(44rem, 100vw - 2rem); max-width: none; }
.help { display: grid; gap: 0.6rem; font-size: 0.92rem; }
h2, h3, p { margin: 0; }
h2 { font-size: 1.4rem; outline: none; }
h3 { color: var(--lamp); font: 700 1.05rem var(--font-heading); }
p :global(svg) { display: inline; vertical-align: -0.15em; }
.lost { color: var(--loss); }
.moved { font-style: italic; text-decoration: underline wavy var(--moved) 1px; text-underline-offset: 0.15em; }
button { justify-self: end; }
