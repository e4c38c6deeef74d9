.closing { display: grid; gap: 0.75rem; padding: 1.4rem; line-height: 1.4; }
.closing h2 { font-size: 1.8rem; }
h2, p { margin: 0; }
.summary { font-size: 1.1rem; font-style: italic; }

.epilogues {
  display: grid;
  grid-column: 1 / -1;
  grid-template-columns: repeat(auto-fill, minmax(min(100%, 21rem), 1fr));
  gap: 1.1rem;
  scroll-margin: 1rem;
}

footer {
  display: grid;
  grid-column: 1 / -1;
  gap: 0.7rem;
  justify-items: center;
  padding: 1rem 0 2rem;
}

article { display: grid; gap: 0.8rem; align-content: start; }
header { display: flex; gap: 0.75rem; align-items: center; }
article h2 { font-size: 1.2rem; }
.verdict { color: var(--oxblood); font-size: 0.92rem; font-style: italic; line-height: 1.2; }
ul { display: grid; gap: 0.5rem; margin: 0; padding: 0; list-style: none; }
li { margin: 0; font-size: 0.95rem; line-height: 1.4; }

.turn {
  padding: 0.1rem 0.4rem;
  background: var(--manila);
  border-radius: 3px;
  font-size: 0.78rem;
  font-weight: 600;
  white-space: nowrap;
}

.turn[data-turn="made_true"] { background: #cfe0c0; }
.turn[data-turn="wish_granted"] { background: #f2cdd2; }
.turn[data-turn="secret_kept"] { background: var(--mist); }
