.prologue {
  display: grid;
  grid-template-columns: repeat(auto-fit, minmax(min(18rem, 100%), 1fr));
  gap: 0.75rem;
  margin: 0;
  padding: 0;
}

/* Four steps go two by two. */
.prologue:has(.seasons) { grid-template-columns: repeat(auto-fit, minmax(min(27rem, 100%), 1fr)) }

li {
  display: grid;
  grid-template: auto 1fr / 4.5rem 1fr;
  gap: 0.1rem 0.8rem;
  margin: 0;
  padding: 0.8rem;
  border: var(--line);
  border-radius: var(--radius);
  background: var(--butter);
  --keepsake-size: 100%;
}

li :global(svg) { grid-row: span 2; align-self: center }
li h2 { font-size: 1.25rem; font-style: italic }
p { font: 1.02rem/1.25 var(--serif) }
