.words { display: grid; gap: 0.6rem; border-radius: 0 0 6px 6px; line-height: 1.4; }
.words p { margin: 0; }
hgroup h2 { margin: 0; font-size: 1.35rem; }
hgroup p { color: var(--faded); font-size: 0.9rem; font-style: italic; }
.asked { color: var(--oxblood); font-style: italic; }
.speech { font-size: 1.05rem; animation: fade-in 0.6s; }

.news { display: grid; gap: 0.4rem; font-size: 0.95rem; }
.week { display: grid; gap: 0.5rem; margin: 0; padding: 0; list-style: none; }

.week li {
  display: grid;
  grid-template-columns: 4.6rem 1fr;
  gap: 0.6rem;
  align-items: baseline;
  margin: 0;
}

.week q { font-size: 0.95rem; }

.tag {
  padding: 0.1rem 0;
  background: var(--manila);
  border-radius: 3px;
  font-size: 0.8rem;
  font-weight: 600;
  text-align: center;
}

.retracted > * { color: var(--faded); text-decoration: line-through var(--oxblood); }
