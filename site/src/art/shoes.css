.shoes { display: block; width: 100%; }
.shadow { fill: #000; opacity: 0.25; }
.far { filter: brightness(0.78); }
.shoe { stroke: #21150d; stroke-width: 1.3; stroke-linejoin: round; }
.lacing { fill: none; stroke: #21150d; stroke-width: 2.2; stroke-linecap: round; opacity: 0.6; }
