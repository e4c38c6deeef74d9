.season { display: grid; gap: 0.75rem; padding: 1.4rem; line-height: 1.4; animation: fade-in 0.6s; }
.season h2 { margin: 0; font-size: 1.8rem; }
.season p { margin: 0; }
.almanac { font-size: 1.15rem; font-style: italic; }
.how { display: grid; gap: 0.3rem; margin: 0; padding-inline-start: 1.3rem; }
.how li { margin: 0; }
.how li::marker { color: var(--oxblood); font-weight: 600; }

.callers { display: grid; gap: 0.5rem; margin: 0 0 0.4rem; padding: 0; list-style: none; }
.callers li { display: flex; gap: 0.75rem; align-items: center; margin: 0; line-height: 1.25; }
.callers small { display: block; color: var(--faded); font-size: 0.88rem; }

.progress {
  display: flex;
  gap: 0.7rem;
  align-items: center;
  margin: 0 0 0 auto;
  font-size: 0.95rem;
}

.tacks { display: flex; gap: 5px; }
.tacks span { width: 9px; height: 9px; border: 1px solid var(--brass); border-radius: 50%; }
.tacks .past { background: var(--brass); }

.tacks .now {
  background: var(--paper);
  box-shadow: 0 0 0 2px color-mix(in srgb, var(--paper) 33.3%, #0000);
}

/* High contrast would take away both the fill and the glow. */
@media (forced-colors: active) {
  .tacks .past, .tacks .now { background: CanvasText; }
  .tacks .now { outline: 2px solid CanvasText; outline-offset: 1px; }
}
