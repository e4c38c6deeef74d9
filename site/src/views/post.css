.post { display: grid; grid-template-columns: repeat(2, minmax(0, 1fr)); gap: 0.6rem; }

/* An envelope is of its writer's own paper, with their face on the stamp. */
.envelope {
  display: flex;
  gap: 0.3rem;
  align-items: end;
  justify-content: space-between;
  height: auto;
  min-height: 4.4rem;
  padding: 0.45rem 0.45rem 0.5rem 0.6rem;
  background:
    linear-gradient(to top right, #0000 50%, #0000000f 51%) 0 0 / 50% 55% no-repeat,
    linear-gradient(to top left, #0000 50%, #0000000f 51%) 100% 0 / 50% 55% no-repeat var(--stock);
  border: 1px solid var(--buff-edge);
  border-radius: 3px;
  box-shadow: 0 2px 4px #0004;
  color: var(--pen);
  font-size: 0.92rem;
  line-height: 1.15;
  text-align: start;
  white-space: normal;
  transition: rotate 0.2s;
}

.envelope:hover { rotate: -1.5deg; }
.envelope:focus-visible { outline: 3px solid var(--oxblood); outline-offset: 2px; }
.envelope small { display: block; color: inherit; font-size: 0.78rem; font-weight: 400; }

.envelope :global(.cameo) {
  align-self: start;
  width: 2.2rem;
  height: 2.2rem;
  border: 2px dotted var(--pen);
  border-radius: 0;
}

.letter {
  width: min(56rem, 100vw - 1rem);
  max-width: none;
  max-height: calc(100dvh - 1rem);
  padding: 0.9rem;
  background: var(--paper);
  color: var(--sepia);
}

header { display: flex; flex-wrap: nowrap; gap: 0.75rem; justify-content: space-between; }
header button { flex: none; }
h2 { margin: 0; font-size: 1.1rem; line-height: 1.2; }
h2 small { display: block; color: var(--faded); font-size: 0.88rem; font-weight: 400; }

.contents { display: grid; grid-template-columns: minmax(0, 1fr) 20rem; gap: 0.9rem; }

/* Each paragraph draws its own rules, so the writing sits on them however it wraps. */
.sheet {
  --rule: #0000;

  padding: 1rem 1.4rem;
  background-color: var(--stock);
  box-shadow: 0 1px 5px #0005;
  color: var(--pen);
  font-size: 1rem;
  line-height: 1.5;
}

.sheet p { margin: 0 0 0.5rem; }

.greeting, .line, .sign-off, .postscript {
  background: linear-gradient(#0000 calc(100% - 1px), var(--rule) 0) 0 -0.15em / 100% 1lh;
}

.sheet .letterhead {
  display: flex;
  gap: 0.5rem;
  align-items: center;
  margin-bottom: 0.8rem;
  padding-bottom: 0.4rem;
  font-size: 0.85em;
  line-height: 1.25;
}

.letterhead :global(svg) { flex: none; width: 1.5rem; height: 1.5rem; }
.sheet .sign-off { margin-bottom: 0; }
.signature { font-family: var(--font-sans); font-size: 1.45rem; font-style: italic; }

/* A page from an exercise book, with a gold star. */
[data-writer="edith"] { --stock: #fffdf5; --pen: #23366b; }
.sheet[data-writer="edith"] {
  --rule: #bcd0e6;

  padding-inline-start: 2rem;
  background-image: linear-gradient(90deg, #0000 1.4rem, #dc8f88 0 calc(1.4rem + 1px), #0000 0);
  font-style: italic;
}

[data-writer="edith"] .letterhead :global(svg) { fill: var(--brass); stroke: var(--dark-brass); }

/* A repair docket, on squared paper. */
[data-writer="bram"] { --stock: #f3f0d8; --pen: #33402c; }
.sheet[data-writer="bram"] {
  background-image:
    linear-gradient(#5b7a4a1a 1px, #0000 0), linear-gradient(90deg, #5b7a4a1a 1px, #0000 0);
  background-size: 12px 12px;
}

[data-writer="bram"] .letterhead { border-bottom: 1px dashed; font-variant: small-caps; }

/* The bank's own notepaper, typed. */
[data-writer="thorne"] { --stock: #fbf8f0; --pen: #24242b; }
.sheet[data-writer="thorne"] { font-family: "Courier New", monospace; font-size: 0.92rem; }

[data-writer="thorne"] .letterhead {
  justify-content: center;
  border-bottom: 3px double;
  font-family: var(--font-sans);
  letter-spacing: 0.08em;
  text-transform: uppercase;
}

/* Purple ink, on a leaf torn from a spiral pad. */
[data-writer="wren"] { --stock: #fdeef2; --pen: #562a7a; }
.sheet[data-writer="wren"] {
  --rule: #e6c3d3;

  padding-top: 1.7rem;
  background-image: radial-gradient(circle at 50% 0.7rem, #c9b48c 4px, #0000 5px);
  background-size: 1.4rem 100%;
  font-family: "Chalkboard SE", "Comic Sans MS", "Trebuchet MS", sans-serif;
}

[data-writer="wren"] .letterhead { text-decoration: underline wavy; }
[data-writer="wren"] .signature { font-family: inherit; }

/* The prescription pad. */
[data-writer="noor"] { --stock: #edf6f3; --pen: #17474a; }
.sheet[data-writer="noor"] { border-top: 0.5rem solid #4d9390; font-family: system-ui, sans-serif; }
[data-writer="noor"] .letterhead { border-bottom: 2px solid #4d9390; font-weight: 600; }

/* A page of a ship's log. */
[data-writer="ivo"] { --stock: #efdfb9; --pen: #1d2c48; }
.sheet[data-writer="ivo"] {
  --rule: #cdb686;

  outline: 3px double var(--dark-brass);
  outline-offset: -8px;
}

[data-writer="ivo"] .letterhead { letter-spacing: 0.1em; text-transform: uppercase; }
