.gossip {
  display: grid;
  grid-template-columns: repeat(auto-fill, minmax(min(100%, 20rem), 1fr));
  gap: 0.6rem;
  margin: 0;
  padding: 0;
  list-style: none;
}

li { margin: 0; padding: 0.7rem; background: var(--parchment); border-radius: 5px; }
p { margin: 0; font-size: 0.95rem; line-height: 1.35; }
.couple { display: flex; float: inline-start; margin-inline-end: 0.7rem; }
.couple :global(.cameo + .cameo) { margin-inline-start: -0.7rem; }
