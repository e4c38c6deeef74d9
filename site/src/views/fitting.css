.fitting { display: grid; grid-template-columns: minmax(0, 1fr); gap: 0.7rem; }
.tray { display: grid; gap: 0.6rem; padding: 0.65rem 0.9rem; }
header { display: flex; flex-wrap: wrap; gap: 0.5rem 0.7rem; align-items: center; }
header div { flex: 1 1 15rem; }
h2 { margin: 0; font-size: 1.1rem; }
.comfort { margin: 0; font-size: 0.88rem; }
.comfort span { white-space: nowrap; }
header :global(.brass) { min-width: 8.5rem; }
.key { margin: -0.2rem 0 -0.15rem; font-size: 0.82rem; text-align: center; }
