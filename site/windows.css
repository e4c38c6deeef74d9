/* Every rule that depends on the window's size, from the widest window to the narrowest.

   A query in rems follows the browser's default text size, so larger text gets the layout of a
   smaller window. A query that shrinks text is in pixels, so that larger text doesn't set it off.

   The views' own sheets come after this one. Nesting in `body` lets a rule here outrank one of
   theirs that has the same selector. */
body {
  /* A short window, such as a small laptop's. The wall gets the height that the fascia and the
     tray leave, so that a pair and its verdicts are in view together. */
  @media (width >= 70rem) and (height < 52rem) {
    .fitting {
      position: sticky;
      top: 0.4rem;
      grid-template-rows: minmax(0, 1fr) auto;
      gap: 0.4rem;
      max-height: max(100dvh - 4.7rem, 35rem);
    }

    .tray { gap: 0.35rem; padding-block: 0.35rem; }
    .tray .brass { padding-block: 0.4rem; }
    .hours li { padding-block: 0.2rem; }
    .hours .scales { width: 10rem; margin-bottom: 0.1rem; }
    .hours .verdict { padding-top: 0.1rem; }

    /* The shoes are drawn smaller, and the tickets are left alone. */
    .stock { display: grid; grid-template-rows: auto minmax(0, 1fr); }
    .stock header { padding-block: 0.15rem; }
    .stock .step { width: 1.8rem; height: 1.8rem; min-height: 0; }
    .wall { grid-auto-rows: minmax(0, 1fr); height: 100%; }
    .place { grid-template-rows: minmax(0, 1fr) auto; }
    .stand .shoes { height: 100%; }
  }

  /* A tablet. The card is below the soles, so what was found goes first on it. */
  @media (width < 70rem) {
    .bench { grid-template-columns: minmax(0, 1fr); }

    .cobblers-card ul {
      display: grid;
      grid-template-columns: repeat(auto-fill, minmax(min(100%, 15rem), 1fr));
    }

    .cobblers-card .note {
      order: -1;
      min-height: 8.5rem;
      border-top: 0;
      border-bottom: 1px solid var(--paper-edge);
      padding-bottom: 0.8rem;
    }
  }

  /* A phone, where everything is in one column. */
  @media (width < 52rem) {
    .fascia { gap: 0.1rem 0.8rem; padding-inline: 0.75rem; }
    .fascia h1 { flex: 1; }
    .fascia .progress { order: 1; width: 100%; }

    .shop {
      --bench-height: 30rem;

      grid-template-columns: minmax(0, 1fr);
      gap: 0.75rem;
      padding: 0.75rem;
    }

    .street { order: -1; height: auto; aspect-ratio: 820 / 640; }
    .mat.display, .bench { position: static; }
    .mat.display { min-height: 0; }
    .on-show { width: min(18rem, 90%); }
    .letter { padding: 0.6rem; }
    .letter .contents { grid-template-columns: minmax(0, 1fr); }
    .sheet { padding-inline: 1rem; }
  }

  /* A phone's smaller text. This is the same 52rem at the usual text size, but in pixels. */
  @media (width < 832px) {
    .fascia h1 { font-size: 1.25rem; }
    .fascia .progress { font-size: 0.85rem; }
  }

  /* The stock table turns into cards with small print at 48rem. If it's only large text that has
     made the window that narrow, the cards keep the table's sizes. */
  @media (768px < width <= 48rem) {
    .ledger td { font-size: var(--font-size); }
    .ledger td::before { font-size: 0.93em; }
  }

  /* A phone with large text. */
  @media (width < 20rem) {
    /* A long word wouldn't fit beside its tag. */
    .week li { grid-template-columns: minmax(0, 1fr); gap: 0.2rem; }
    .week .tag { width: 4.6rem; }

    /* The scales and a long name would be wider than their hour. */
    .hours .scales { max-width: 100%; }
    .hours .company { white-space: normal; }

    /* Two envelopes abreast would have no room for their stamps. */
    div.post { grid-template-columns: minmax(0, 1fr); }

    /* More than two captions would run together. */
    .rubbings { grid-template-columns: repeat(2, minmax(0, 1fr)); }

    /* "Sort by" would leave too little room for its choice. */
    .ledger .table-order { display: grid; grid-template-columns: 100%; }
  }
}
