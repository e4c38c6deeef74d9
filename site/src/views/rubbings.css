.rubbings { display: grid; grid-template-columns: repeat(3, minmax(0, 1fr)); gap: 0.9rem; }
.all-four { grid-template-columns: repeat(4, minmax(0, 1fr)); }
figure { margin: 0; }
svg { --strength: 0.9; display: block; width: 100%; }

figcaption {
  display: grid;
  margin-top: 0.2rem;
  color: var(--faded);
  font-size: 0.76rem;
  line-height: 1.2;
  text-align: center;
}

strong { color: var(--sepia); }
