.stock { background: #24160d; border-radius: 8px; box-shadow: 0 2px 10px #0006; }

header {
  display: flex;
  gap: 1rem;
  align-items: center;
  justify-content: center;
  padding: 0.3rem 0.6rem;
}

header .chalk { font-size: 1rem; text-align: center; }
.scroller { overflow-x: auto; padding: 0 0.6rem; }

.wall {
  position: relative;
  display: grid;
  grid-template-columns: repeat(5, minmax(9rem, 1fr));
  grid-auto-rows: 1fr;
  min-width: 45rem;
  padding: 0.7rem 0 1.1rem;
  background: linear-gradient(var(--pale-brass), #a87c2c) 0 2px / 100% 5px no-repeat;
}

.place {
  display: grid;
  grid-template-rows: auto 1fr;
  grid-template-columns: 100%;
  gap: 0;
  align-items: stretch;
  padding: 0;
  background: linear-gradient(#553620, #93683f 55%);
  border-inline: 2px solid #3a2315;
  border-radius: 0;
  white-space: normal;
  scroll-margin-inline: 3rem;
}

.place:focus-visible { z-index: 1; outline: 3px solid #fff; outline-offset: -3px; }

.place[aria-pressed="true"] {
  background: radial-gradient(circle at 50% 35%, var(--lamplight), #b98548 70%);
}

.stand { width: 6.2rem; margin: 0.2rem auto -0.15rem; transition: translate 0.3s, rotate 0.3s; }
.place[aria-pressed="true"] .stand { translate: 0 -0.3rem; rotate: -6deg; }

.label {
  padding: 0.1rem 0.2rem 0.5rem;
  background: #ead8b2;
  border-top: 4px solid #a87445;
  color: var(--sepia);
  font-size: 0.86rem;
  font-weight: 400;
  line-height: 1.2;
  text-align: center;
  transition: background-color 0.4s;
}

.in-reach .label, .place:hover .label { background: #fff8e8; }

/* Only the rails take the pointer, so that shoes can be pressed between the rungs. */
.ladder {
  position: absolute;
  inset: 0 auto 0.6rem 0;
  z-index: 2;
  display: flex;
  width: 20%;
  filter: drop-shadow(3px 4px 3px #0009);
  pointer-events: none;
  touch-action: none;
  user-select: none;
  transition: translate 0.55s cubic-bezier(0.3, 1.15, 0.5, 1);
}

.ladder.gripped { transition: none; }
.gripped .rail { cursor: grabbing; }

.rail {
  position: relative;
  width: 12px;
  margin-inline: -4px;
  background: linear-gradient(90deg, var(--pine), #a8702f);
  border-radius: 5px;
  cursor: grab;
  pointer-events: auto;
  touch-action: none;
}

/* A wheel at each end of each rail. */
.rail::before, .rail::after {
  position: absolute;
  left: -4px;
  width: 20px;
  height: 20px;
  background:
    radial-gradient(var(--walnut) 18%, var(--pale-brass) 22%, var(--dull-brass) 62%, #5b4115 68%);
  border-radius: 50%;
  content: "";
}

.rail::before { top: 0; }
.rail::after { bottom: -9px; }

.rungs {
  flex: 1;
  margin: 0.7rem 0 0.25rem;
  background:
    linear-gradient(#0000 calc(100% - 9px), var(--pine) calc(100% - 9px), #9a6428)
    0 0 / 100% 33.333%;
}

/* High contrast would take these backgrounds away. The ladder gets the color of a link, so that it
   isn't lost among the shelves' edges, and a rim that sets it off from the pair that's down. */
@media (forced-colors: active) {
  .ladder { forced-color-adjust: none; filter: none; }
  .rail, .rail::before, .rail::after { background: LinkText; box-shadow: 0 0 0 2px Canvas; }

  .rungs {
    background-image:
      linear-gradient(#0000 calc(100% - 9px), Canvas 0 calc(100% - 7px), LinkText 0);
  }
}
