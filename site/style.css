@import "stet/look";

@palette { color: #8c3a2e; gray: warm }

:root {
  color-scheme: light;
  --font-sans: "Iowan Old Style", "Palatino Linotype", Palatino, Georgia, serif;
  --font-heading: var(--font-sans);
  --font-size: 17px;
  --radius: 6px;

  --paper: #f8efdc;
  --paper-edge: #dcc9a3;
  --sepia: #35271c;
  --faded: #6e5a44;
  --bottle: #1f3d35;
  --baize: #2f5547;
  --brass: #e0bb68;
  --oxblood: #8c3a2e;
  --moss: #2f6138;
  --walnut: #3a2518;
}

body { margin: 0; background: var(--walnut); color: var(--sepia); }

.fascia {
  display: flex;
  flex-wrap: wrap;
  align-items: center;
  gap: 0.4rem 1.5rem;
  padding: 0.55rem max(1.25rem, 50vw - 640px);
  background: var(--bottle);
  border-bottom: 3px double var(--brass);
  color: var(--paper);
}

.fascia h1 {
  margin: 0;
  color: var(--brass);
  font-size: 1.45rem;
  font-style: italic;
  font-weight: 600;
}

.shop {
  display: grid;
  grid-template-columns: minmax(19rem, 25.5rem) minmax(0, 1fr);
  gap: 1.1rem;
  align-items: start;
  padding: 1.1rem max(1.25rem, 50vw - 640px);
}

.paper {
  padding: 0.9rem 1.15rem;
  background: var(--paper);
  border-radius: 6px;
  box-shadow: 0 2px 10px #0006;
}
