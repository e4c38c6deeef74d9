.display {
  display: grid;
  gap: 1rem;
  grid-template-columns: minmax(0, 1fr);
  align-content: center;
  justify-items: center;
  min-height: var(--bench-height);
  padding: 1.5rem;
  text-align: center;
}

.on-show { width: min(30rem, 90%); transition: rotate 0.3s; animation: set-down 0.5s ease-out; }
.can-turn { cursor: pointer; }
.can-turn:hover { rotate: -4deg; }

@keyframes set-down { from { translate: 0 -1.5rem; opacity: 0; } }

.ticket {
  display: grid;
  margin: 0;
  padding: 0.5rem 1.4rem 0.55rem 2.1rem;
  background: radial-gradient(circle at 1rem 50%, var(--baize) 4px, #0000 5px) var(--paper);
  border-radius: 1.4rem 4px 4px 1.4rem;
  box-shadow: 0 2px 5px #0006;
  rotate: -1.5deg;
}

.feel { display: grid; font-size: 0.82em; line-height: 1.25; }
