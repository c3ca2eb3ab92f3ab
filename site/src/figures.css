.leg, .buttons, .scarf, .eyes, .cheeks, .trim, .wire { fill: none; stroke-linecap: round; stroke-linejoin: round; }
.leg { stroke: #1b1d33; stroke-width: 6; transform-origin: 0 -22px; }
.shade { fill: #141a4038; }
.buttons { stroke: #141a4088; stroke-width: 3; }
.scarf { stroke: #b8323f; stroke-width: 6; }
.eyes { stroke: #2b1a1a; stroke-width: 1.3; }
.cheeks { stroke: #e2505055; stroke-width: 5; }
.trim { stroke: #fbf6ec; stroke-width: 3.5; }
.wool { fill: #fbf6ec; }
.felt { fill: #1b1d33; }

.mouth { fill: #55161f; transform-box: fill-box; transform-origin: center; scale: 1 0.2; transition: scale 90ms; }
.harmony .mouth { scale: 0.85 0.7; }
.melody .mouth { scale: 1.1; }

.puff { fill: white; opacity: 0; transform-box: fill-box; transform-origin: center; }
.tune { fill: currentColor; opacity: 0; transition: opacity 150ms; }
.melody .tune { opacity: 1; }

.wire { stroke: #1b1d33; stroke-width: 1.6; }
.glass { fill: #ffd877; stroke: #1b1d33; stroke-width: 1.2; }
.flame { fill: #fffdf2; }

@media (prefers-reduced-motion: no-preference) {
  .stepping .leg { animation: stride var(--beat) ease-in-out infinite alternate; }
  .stepping .leg.other { animation-direction: alternate-reverse; }
  .stepping .body { animation: bob var(--beat) ease-in-out infinite; }
  .harmony .puff, .melody .puff { animation: puff 1.3s ease-out infinite; }
  .swing { animation: swing 1.1s ease-in-out infinite alternate; }
}

@keyframes stride { from { rotate: -16deg; } to { rotate: 16deg; } }
@keyframes bob { 50% { translate: 0 -2px; } }
@keyframes puff { from { opacity: 0.4; scale: 0.3; } to { translate: 12px -16px; scale: 1.8; } }
@keyframes swing { from { rotate: -7deg; } to { rotate: 7deg; } }
