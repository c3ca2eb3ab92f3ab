/* A narrow window crops the sides of the picture, and a short one crops its sky. */
.scene { display: block; width: 100%; height: clamp(min(56vw, 15rem), min(28.33vw, 100vh - 26rem), 21.5rem); background: #1a2550; }

.sliding { transition: translate var(--beat) linear; }
.caroler { transition: translate 1s ease-in-out; }
.caroler.leaving { opacity: 0; transition: translate 1.3s ease-in-out, opacity 0.5s 1.3s; }
.shadow { fill: #26306640; }
.name { fill: #1c2450; font: 600 14px var(--font-sans); text-anchor: middle; }
.tag { fill: none; }
.holder .tag { fill: #1c2450; }
.holder .name { fill: var(--lamp); }
.leaving .name { fill: none; }
.lantern, .pool { transition: translate 130ms ease-out; }

@media (prefers-reduced-motion: reduce) {
  .sliding, .caroler, .lantern, .pool { transition: none; }
}
