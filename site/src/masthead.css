.masthead {
  display: flex;
  flex-wrap: wrap;
  align-items: center;
  gap: 0.6rem 1.5rem;
  scroll-margin: 1rem;
}

.titles { flex: 1 1 24rem }
.titles p { font: 1.1rem/1.25 var(--serif) }
.masthead :global([role=tablist]) { gap: 0.3rem; margin: 0; border: 0; box-shadow: none }

.masthead :global([role=tab]) {
  flex: 1 1 auto;
  height: auto;
  margin: 0;
  padding: 0.35rem 0.6rem;
  border: 2px solid transparent;
  border-radius: var(--radius);
  box-shadow: none;
  color: var(--ink);
  white-space: normal;
}

.masthead :global([role=tab]:hover) { background: var(--butter) }

.masthead :global([role=tab][aria-selected=true]) {
  border-color: var(--ink);
  background: var(--white);
}

.ring-label {
  display: grid;
  grid-template-columns: 1.8rem auto;
  align-items: center;
  gap: 0 0.4rem;
  text-align: left;
}

.ring-label .ink { grid-row: span 2; width: 1.8rem; height: auto; border-radius: 50% }
.ring-label b { font: 700 0.98rem/1.1 var(--serif) }
.ring-label small { color: var(--faded); font-size: 0.75rem; overflow-wrap: anywhere }

@media (width < 40rem) {
  .masthead :global([role=tablist]) { display: grid; flex: 1 1 100%; grid-template-columns: 1fr 1fr }
  .masthead :global([role=tab]) { justify-content: start; padding-inline: 0.3rem }
}

/* With large type, a phone has no room for two tabs side by side. */
@media (width < 16rem) {
  .masthead :global([role=tablist]) { grid-template-columns: 1fr }
}
