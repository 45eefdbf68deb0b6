section { display: grid; gap: 0.6rem; scroll-margin: 1rem }

header {
  display: flex;
  flex-wrap: wrap;
  align-items: center;
  gap: 0.25rem 1rem;
  min-height: 2.1rem;
}

h2 { margin-right: auto }
.date, .same { font: italic 700 1.1rem var(--serif); white-space: nowrap }
.date { margin-right: 0.3rem; color: var(--red) }
.same { color: var(--faded) }

/* On a phone the strip grows downward, so room is kept on the screen for the panels to come. */
@media (width < 50rem) {
  .telling { align-content: start; min-height: 90dvh }
}

.account {
  display: flex;
  flex-wrap: wrap;
  align-items: center;
  gap: 0.2rem 0.6rem;
  font: italic 1.1rem var(--serif);
  --purse-width: none;
}
