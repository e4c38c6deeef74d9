.ledger {
  width: min(56rem, 100vw - 1rem);
  max-width: none;
  margin-block: 2rem auto;
  max-height: calc(100dvh - 4rem);
  background: var(--paper);
  color: var(--sepia);
}

header, footer { display: flex; gap: 0.75rem; align-items: center; justify-content: space-between; }
h2, p { margin: 0; }
.blank { padding: 2rem 0; text-align: center; }

.entry {
  display: grid;
  grid-template-columns: repeat(auto-fit, minmax(min(100%, 20rem), 1fr));
  gap: 0.6rem 1.5rem;
  padding: 0.9rem 0;
  border-bottom: 1px solid var(--paper-edge);
}

.entry header { justify-content: start; }
.entry h2 { font-size: 1.15rem; }

.entry small {
  display: block;
  color: var(--faded);
  font-size: 0.88rem;
  font-weight: 400;
  letter-spacing: 0;
}

dl { display: block; margin: 0; font-size: 0.93rem; line-height: 1.35; }
dt { margin-top: 0.5rem; color: var(--oxblood); font-style: italic; }
dd { margin: 0; }
.keepsakes { display: grid; gap: 0.7rem; align-content: start; }
.keepsakes :global(.envelope) { justify-self: end; width: min(12rem, 100%); }
