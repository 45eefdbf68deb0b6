.ending {
  display: grid;
  grid-column: 1 / -1;
  gap: 1.1rem;
  margin: 0;
  padding: 1.1rem clamp(0.8rem, 2vw, 1.5rem);
  border-radius: var(--radius);
  background: var(--ink);
  color: var(--white);
  font-family: var(--serif);
  scroll-margin: 1rem;
  --heart: #f59a8a;
}

header, footer, .sacrifice { display: flex; align-items: center; gap: 0.75rem }
header .ink { flex: none; width: 5rem }
header p, .verdict { font-size: 1.15rem }
h3 { color: var(--gold); font-size: clamp(1.4rem, 3vw, 2rem); font-style: italic; line-height: 1.1 }
h4 { margin: 0; font: 700 1.1rem var(--serif) }
footer { flex-wrap: wrap }
footer button { max-width: 100%; height: auto; font-family: var(--font-sans); white-space: normal }
.verdict { margin-right: auto }

.sacrifices {
  display: grid;
  grid-template-columns: repeat(auto-fill, minmax(min(17rem, 100%), 1fr));
  gap: 1rem;
  margin: 0;
  padding: 0;
}

.sacrifice { margin: 0 }
.sacrifice p { color: #d3d8e4; font-size: 1rem; font-style: italic; line-height: 1.2 }

/* There can be any number of years. */
.years :global(.hearts) { white-space: normal; overflow-wrap: anywhere }

.portrait {
  flex: none;
  padding: 0.9rem 0.45rem;
  border: 4px double var(--ink);
  border-radius: 50%;
  outline: 2px solid var(--gold);
  background: var(--butter);
  filter: sepia(0.55);
}

.near-miss { border: 0 }
.near-miss summary { width: fit-content; color: var(--red); font: italic 700 1.15rem var(--serif) }
.near-miss :global(.panels) { filter: grayscale(0.85) }

/* The fourth row takes up any extra height, so that the panel alongside keeps its shape. */
@media (width >= 50rem) {
  .ending { grid-area: 1 / 2 / span 4 / -1 }
}

@media (prefers-reduced-motion: no-preference) {
  .ending { animation: dusk 1.2s }
}

@keyframes dusk { from { opacity: 0 } }
