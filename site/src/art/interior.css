.interior { display: block; width: 100%; border-radius: 6px 6px 0 0; }
.sky { fill: var(--sky); }
.water { fill: var(--water); }
.hill { fill: var(--hill); }

.customer { animation: walk-in 0.7s ease-out; }
@keyframes walk-in { from { translate: 70px 6px; opacity: 0; } }

.pendulum {
  fill: var(--dull-brass);
  stroke: var(--dull-brass);
  stroke-width: 2;
  animation: swing 1s ease-in-out infinite alternate;
}

@keyframes swing { from { rotate: -9deg; } to { rotate: 9deg; } }
