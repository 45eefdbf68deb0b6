section { display: grid; grid-template-columns: minmax(0, 1fr); gap: 0.6rem; scroll-margin: 1rem }

header {
  display: flex;
  flex-wrap: wrap;
  align-items: center;
  gap: 0.25rem 1rem;
  min-height: 2.1rem;
}

h2 { margin-right: auto }
.date, .same { font: italic 700 1.1rem var(--serif); white-space: nowrap }
.date { margin-right: 0.3rem; color: var(--red) }
.same { color: var(--faded) }

/* On a phone the strip grows downward, so room is kept on the screen for the panels to come. */
@media (width < 50rem) {
  .telling { align-content: start; min-height: 90dvh }
}

/* A browser scrolls by whole pixels, and might leave a sliver of the first panel out. */
section :global(#panels) { scroll-margin: 1px }

/* The button keeps its place while that's on the screen. Its margins let it stick far beyond it. */
.skip { display: flex; align-items: center; height: 1.625rem }
#skip { position: sticky; z-index: 1; inset-block: 0.4rem; margin-block: -1000vh }

/* On a small screen, the top is needed for tall panels and for the toasts. */
@media (width < 50rem) or (height < 30rem) {
  .skip { display: contents }
  #skip { position: fixed; inset: auto 0.75rem 0.4rem auto; margin: 0 }
  #skip.aside { inset-inline: 0.75rem auto }
}

.account {
  display: flex;
  flex-wrap: wrap;
  align-items: center;
  gap: 0.2rem 0.6rem;
  font: italic 1.1rem var(--serif);
  --purse-width: 100%;
}
