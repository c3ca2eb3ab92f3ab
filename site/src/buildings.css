.snow { fill: #dde4fa; }
.bank { fill: #9aa6d8; }
.brick { fill: #3a2b40; }
.stone { fill: #454c7c; }
.tower { fill: #535a8c; }
.beams { fill: none; stroke: #2a2238; stroke-width: 4; stroke-linecap: round; }
.hall { fill: #ffd98a; }
.planks { fill: #8c2836; stroke: #2a2238; stroke-width: 4; }
.wreath { fill: #5e1a26; stroke: #3f8f62; stroke-width: 6; }
.number { fill: #ffe6ae; font: 700 12px var(--font-sans); text-anchor: middle; }
.knob { fill: #e8b857; }

.door { transform-origin: 24px 0; transition: scale 0.6s; }
.open .door { scale: 0.18 1; }
.spill { fill: #ffd98a; opacity: 0; transition: opacity 0.6s; }
.open .spill { opacity: 0.4; }

/* The lamp is lit once they've had time to get inside. */
.pane { fill: #1a2148; transition: fill 0.5s 1.4s; }
.lit .pane { fill: #ffe2a0; }
.shine, .smoke { opacity: 0; transition: opacity 0.8s 1.4s; }
.lit .shine, .lit .smoke { opacity: 0.8; }
.smoke { fill: none; stroke: #cfd8f566; stroke-width: 8; stroke-linecap: round; }
.resident { animation: arrive 0.5s 1.7s backwards; }

@keyframes arrive { from { opacity: 0; } }

.candle { opacity: 0.12; transition: opacity 0.4s; }
.candle.lit { opacity: 1; }
