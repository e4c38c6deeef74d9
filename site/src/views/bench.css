.bench {
  display: grid;
  grid-template-columns: minmax(0, 1fr) 18.5rem;
  gap: 1.1rem;
  min-height: var(--bench-height);
}

.cobblers-card { display: flex; flex-direction: column; gap: 0.5rem; padding: 0.8rem; }
h2 { margin: 0 0.4rem; font-size: 1.1rem; font-style: italic; }
ul { margin: 0; padding: 0; list-style: none; }
li { margin: 0; }

.clue {
  display: flex;
  gap: 0.6rem;
  align-items: center;
  width: 100%;
  padding: 0.3rem 0.4rem;
  border-radius: 5px;
  line-height: 1.15;
  justify-content: start;
  text-align: start;
}

.clue:hover { background: var(--buff); }
.clue[aria-pressed="true"] { background: #ecd9a9; box-shadow: inset 3px 0 var(--oxblood); }
.clue small { display: block; color: var(--faded); font-size: 0.78rem; }
.sample { --strength: 1; flex: none; width: 2.7rem; background: var(--tan); border-radius: 4px; }

.tally {
  flex: none;
  margin-inline-start: auto;
  text-align: end;
  font-size: 1.15rem;
  font-weight: 600;
  animation: fade-in 0.4s;
}

.note {
  display: flex;
  flex: 1;
  flex-direction: column;
  gap: 0.5rem;
  padding: 0.7rem 0.4rem 0.3rem;
  border-top: 1px solid var(--paper-edge);
  line-height: 1.35;
}

.note p { margin: 0; }
.note :global(.brass) { margin-top: 0.3rem; }
.finding { font-weight: 600; }
.finding.odd { color: var(--oxblood); }
