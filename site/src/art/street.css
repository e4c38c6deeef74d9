.street {
  display: block;
  width: 100%;
  height: var(--bench-height);
  border-radius: 10px;
  box-shadow: 0 2px 10px #0006;
}

.sky { fill: var(--sky); }
.water { fill: var(--water); }
.hill { fill: var(--hill); }
.cloud { fill: #fff; opacity: 0.75; }
.roof { fill: var(--roof, #5c6270); }
.pavement { fill: var(--pavement, #b5a48e); }

.name {
  fill: var(--brass);
  font-size: 32px;
  font-style: italic;
  letter-spacing: 2px;
  text-anchor: middle;
}

.pane { fill: #a9c3cc; }
.frame { fill: none; stroke: #f6eedd; stroke-width: 5; }
.lamplight, .evening .pane { fill: var(--lamplight); }
.dusk { fill: #141c48; opacity: 0; }
.evening .dusk { opacity: 0.55; }

.footprint { fill: #4a3826; opacity: 0.4; animation: fade-in 0.4s backwards; }
.cat { fill: #d9863a; }

.tail {
  fill: none;
  stroke: #d9863a;
  stroke-width: 6;
  stroke-linecap: round;
  transform-origin: 14px -3px;
}

.hanging-sign { transform-origin: 742px 236px; }
.tail, .hanging-sign { animation: sway 2.4s ease-in-out infinite alternate; }

@keyframes sway { from { rotate: -5deg; } to { rotate: 5deg; } }
