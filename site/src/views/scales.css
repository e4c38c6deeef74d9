.hours {
  display: grid;
  grid-template-columns: repeat(auto-fit, minmax(min(100%, 13.5rem), 1fr));
  gap: 0.5rem;
  margin: 0;
  padding: 0;
  list-style: none;
}

li {
  display: flex;
  flex-direction: column;
  margin: 0;
  padding: 0.35rem 0.5rem;
  background: var(--parchment);
  border-radius: 5px;
  text-align: center;
}

li h3 { margin: 0; padding: 0; border: 0; }
p { margin: 0; font-size: 0.82rem; line-height: 1.2; }

.scales { width: 13rem; margin: -0.15rem auto 0.25rem; }

.post, .beam, .dish {
  fill: none;
  stroke: var(--dark-brass);
  stroke-width: 3.5;
  stroke-linecap: round;
}

.dish { stroke-width: 2.5; }
.pivot { fill: var(--brass); stroke: var(--dark-brass); }

.beam, .pan {
  transition: rotate 0.6s, translate 0.6s;
  transition-timing-function: cubic-bezier(0.3, 1.5, 0.5, 1);
}

.weight { fill: #b5483a; stroke: #b5483a; }
.weight.added { fill: #4f9160; stroke: #4f9160; }
.weight.lost { fill: none; stroke-dasharray: 2 2; }
.cloth { fill: #d8c59c; stroke: #bda678; }
.query { fill: var(--faded); font-size: 24px; font-style: italic; text-anchor: middle; }

.sides { display: grid; grid-template-columns: repeat(2, minmax(0, 1fr)); gap: 0 0.5rem; }
.sides p { display: grid; grid-row: span 3; grid-template: subgrid / 100%; }
.sides small { color: var(--faded); font-size: 1em; }

/* A long name runs on toward the middle, since a second line would come out of the wall's height. */
.company {
  justify-self: start;
  min-width: 100%;
  margin-top: 0.1rem;
  padding-inline: 0.3rem;
  background: var(--mist);
  border-radius: 3px;
  font-style: italic;
  white-space: nowrap;
}

.sides p:last-child .company { justify-self: end; }
.verdict { margin-top: auto; padding-top: 0.25rem; }
.verdict:not(.hint) { font-weight: 600; }
.tipped { color: var(--oxblood); }
