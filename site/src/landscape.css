.star { fill: #dfe6ff; opacity: 0.7; }
.moon { fill: #f4f1e2; }
.craters { stroke: #dcd9cb; stroke-width: 8; stroke-linecap: round; }
.far { fill: #39427f; }
.fir { fill: #232c61; }
.field { fill: #6673b0; }
.trunk { fill: #2a2238; }
.bough { fill: #17394a; }
.drift { fill: #cfd8f5; }
.snowfall { fill: white; opacity: 0.45; }
.snowfall.near { opacity: 0.75; }

@media (prefers-reduced-motion: no-preference) {
  .snowfall { animation: fall 17s linear infinite; }
  .snowfall.near { animation-duration: 10s; }
}

@keyframes fall { 25% { translate: -14px 85px; } 75% { translate: 14px 255px; } to { translate: 0 340px; } }
