.fitting { display: grid; grid-template-columns: minmax(0, 1fr); gap: 0.7rem; }
.tray { display: grid; gap: 0.6rem; padding: 0.65rem 0.9rem; }
header { display: flex; flex-wrap: wrap; gap: 0.5rem 0.7rem; align-items: center; }
header div { flex: 1 1 15rem; }
h2 { margin: 0; font-size: 1.1rem; }
.comfort { margin: 0; font-size: 0.88rem; }
.comfort span { white-space: nowrap; }
header :global(.brass) { min-width: 8.5rem; }
.key { margin: -0.2rem 0 -0.15rem; font-size: 0.82rem; text-align: center; }

/* On a small laptop the wall gets the height that the fascia and the tray leave, so that a pair
   and its verdicts are in view together. wall.css and scales.css have the same query. */
@media (width >= 70rem) and (height < 52rem) {
  .fitting {
    position: sticky;
    top: 0.4rem;
    grid-template-rows: minmax(0, 1fr) auto;
    gap: 0.4rem;
    max-height: max(100dvh - 4.7rem, 35rem);
  }

  .tray { gap: 0.35rem; padding-block: 0.35rem; }
  header :global(.brass) { padding-block: 0.4rem; }
}
