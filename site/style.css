@import "stet/look";
@import "./windows.css";

/* This is --oxblood, which is written out because the build works out Stet's colors from it. */
@palette { color: #8c3a2e; gray: warm }

:root {
  color-scheme: light;
  --font-sans: "Iowan Old Style", "Palatino Linotype", Palatino, Georgia, serif;
  --font-heading: var(--font-sans);
  --font-size: 1.0625rem;
  --radius: 6px;

  /* Papers, from the lightest, and what's written on them. */
  --paper: #f8efdc;
  --parchment: #f1e4c7;
  --buff: #efe1c2;
  --manila: #e9dab8;
  --mist: #d3dbe6;
  --paper-edge: #dcc9a3;
  --buff-edge: #b79d6e;
  --sepia: #35271c;
  --faded: #6e5a44;
  --oxblood: #8c3a2e;
  --moss: #2f6138;

  /* The shop's fittings. */
  --pale-brass: #f3d98f;
  --brass: #e0bb68;
  --dull-brass: #b8892f;
  --dark-brass: #8d6a2f;
  --bottle: #1f3d35;
  --baize: #2f5547;
  --walnut: #3a2518;
  --pine: #e0ab66;
  --tan: #e2bf90;
  --lamplight: #f7dc9a;

  --bench-height: clamp(32rem, 100dvh - 5.6rem, 48rem);
}

/* The page is always light, and its dialogs and tables are on the same paper as the rest. */
dialog {
  --background: var(--paper);
  --card: var(--paper);
  --popover: var(--paper);
  --border: var(--paper-edge);
}

[data-season="spring"] {
  --sky: #cfe6ee;
  --water: #8dbfcb;
  --hill: #9cc27c;
  --crown: #f2bfcb;
  --blossom: #fff3f2;
  --flake: #fbdde4;
}

[data-season="summer"] {
  --sky: #a9d8f0;
  --water: #5aa9c6;
  --hill: #a9be5c;
  --crown: #5c9a52;
  --blossom: #78b261;
  --flake: #0000;
}

[data-season="autumn"] {
  --sky: #f3d9ae;
  --water: #93aeb0;
  --hill: #b59f55;
  --crown: #d3782f;
  --blossom: #e9ac3f;
  --flake: #c55f26;
}

[data-season="winter"] {
  --sky: #b4c0d6;
  --water: #7c91ad;
  --hill: #f0f3f7;
  --crown: #0000;
  --blossom: #0000;
  --flake: #fff;
  --roof: #f6f8fb;
  --pavement: #e4e9f0;
}

html, body { margin: 0; background: var(--walnut); color: var(--sepia); }

.fascia {
  display: flex;
  flex-wrap: wrap;
  align-items: center;
  gap: 0.4rem 1.5rem;
  padding: 0.55rem max(1.25rem, 50vw - 40rem);
  background: var(--bottle);
  border-bottom: 3px double var(--brass);
  color: var(--paper);
}

.fascia h1 {
  margin: 0;
  color: var(--brass);
  font-size: 1.45rem;
  font-style: italic;
  font-weight: 600;
}

.shop {
  display: grid;
  grid-template-columns: clamp(19rem, 31.5vw, 25.5rem) minmax(0, 1fr);
  gap: 1.1rem;
  align-items: start;
  padding: 1.1rem max(1.25rem, 50vw - 40rem);
}

.paper {
  padding: 0.9rem 1.15rem;
  background: var(--paper);
  border-radius: 6px;
  box-shadow: 0 2px 10px #0006;
}

h3 {
  margin: 0.2rem 0 0;
  padding-top: 0.55rem;
  border-top: 1px solid var(--paper-edge);
  color: var(--faded);
  font-size: 0.74rem;
  letter-spacing: 0.09em;
  text-transform: uppercase;
}

/* Sections take the focus as the story moves on, so that a screen reader follows it. */
[tabindex="-1"]:focus { outline: none; }

@keyframes fade-in { from { opacity: 0; } }

/* The green baize that shoes are set down on. */
.mat {
  background: radial-gradient(ellipse at 50% 40%, #3d6a59, var(--baize) 60%, #244438);
  border-radius: 10px;
  outline: 1px dashed color-mix(in srgb, var(--brass) 40%, #0000);
  outline-offset: -9px;
  box-shadow: 0 2px 10px #0006;
}

/* Soles from an earlier call are shown as a rubbing on paper. */
.rubbing { --leather: #fbf6ea; --heel: #efe6d2; --grime: 0.25; }

.chalk { margin: 0; color: #f3ecd9; font-size: 1.1rem; font-style: italic; }

.eases { color: var(--moss); }
.pains { color: var(--oxblood); }
.hint { color: var(--faded); font-size: 0.92rem; font-style: italic; }

button.quiet {
  background: var(--buff);
  border: 1px solid var(--buff-edge);
  color: var(--sepia);
}

button.quiet[aria-pressed="true"] { background: var(--bottle); color: var(--paper); }

/* A round button that goes one way or the other. */
button.step {
  flex: none;
  width: 2.4rem;
  height: 2.4rem;
  padding: 0 0 0.2rem;
  background: #0003;
  border: 1px solid color-mix(in srgb, var(--brass) 60%, #0000);
  border-radius: 50%;
  color: var(--brass);
  font-size: 1.4rem;
}

button.step:focus-visible { outline: 2px solid #fff; }

/* The one button that moves the story on. */
button.brass {
  height: auto;
  padding: 0.6rem 1.4rem;
  background: linear-gradient(#efd08a, #d5a94e);
  border: 1px solid var(--dark-brass);
  box-shadow: 0 2px 0 #6b4d1d;
  color: #2b1c0e;
  font-size: 1.05rem;
  font-weight: 600;
  white-space: normal;
}

button.brass:disabled { opacity: 0.45; }
button:is(.brass, .quiet):enabled:hover { filter: brightness(1.07); }
button.brass:focus-visible { outline: 3px solid #fff; box-shadow: 0 0 0 7px var(--oxblood); }

/* A talkative customer can be taller than the window, and the counter stays in view beside them. */
.mat.display, .bench { position: sticky; top: 1rem; }

/* In high contrast, whatever is chosen has the theme's ink and paper swapped, since a theme's
   Highlight can be dim. The browser doesn't recolor it, so no view's own colors may win here. */
@media (forced-colors: active) {
  [aria-pressed="true"], [aria-selected="true"] {
    forced-color-adjust: none;
    background: CanvasText !important;
    border-color: CanvasText !important;
    box-shadow: none !important;
    color: Canvas !important;
    transition: none !important;

    & :not(svg, svg *) {
      background: none !important;
      border-color: Canvas !important;
      color: Canvas !important;
      transition: none !important;
    }

    &:focus-visible { outline: 2px solid Canvas !important; outline-offset: -4px !important; }
  }
}

@media (prefers-reduced-motion: reduce) {
  *, ::before, ::after { animation: none !important; transition: none !important; }
}
