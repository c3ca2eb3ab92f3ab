.roll { display: block; width: 100%; height: var(--roll-height); border-radius: 0.3rem; background: #0b102699; }
.roll * { vector-effect: non-scaling-stroke; }
.band { opacity: 0.2; }
.breath { stroke: #ffffff26; stroke-dasharray: 2 3; }
.contour { fill: none; stroke: #ffffff40; }
.harmony { opacity: 0.18; }
.ahead { fill: #e6e2d3; }
.moved { fill: var(--moved); }
.written { fill: #e6e2d3; opacity: 0.3; }
.stem { stroke: var(--moved); stroke-width: 0.75; opacity: 0.55; }
.lost { fill: var(--loss); stroke: var(--loss); stroke-width: 2; }
.playhead { fill: var(--lamp); opacity: 0.3; }
