.glass-mat {
  display: flex;
  flex-direction: column;
  align-items: center;
  gap: 0.4rem;
  padding: 1.1rem;
}

/* The pointer is placed by the drawing's width, so the drawing has to fill its element. */
.upturned {
  width: min(100%, (var(--bench-height) - 9rem) * 400 / 460);
  margin-block: auto;
  overflow: visible;
  filter: drop-shadow(0 6px 5px #0006);
  animation: turn-over 0.6s ease-out;
}

.enclosure { --bench-height: 30rem; align-self: start; }
.enclosure .upturned { animation: none; }
.enclosure .trace p { min-height: 3lh; align-content: center; }

.then-and-now { display: flex; gap: 0.4rem; }
.then-and-now button { min-width: 6rem; background: none; color: var(--paper); }
.then-and-now button[aria-pressed="true"] { background: var(--paper); color: var(--sepia); }

.over-mark { cursor: pointer; }
@keyframes turn-over { from { scale: 0.05 0.9; } }

.glass { pointer-events: none; }
.backing { fill: var(--baize); }
.haze { fill: #f3e2c2; opacity: 0.62; }
.in-focus { --strength: 1; --weight: 1.2; }
.rim { fill: none; stroke: var(--brass); stroke-width: 5; }
.handle { stroke: #2b1a10; stroke-width: 10; stroke-linecap: round; }

.trace { display: flex; gap: 0.6rem; align-items: center; width: 100%; min-height: 3rem; }
.trace p { flex: 1; font-size: 1rem; line-height: 1.25; text-align: center; }
