.diary {
  display: flex;
  flex-direction: column;
  padding: 1rem 1.1rem;
  border: var(--line);
  border-left-width: 0.8rem;
  border-radius: var(--radius) 1rem 1rem var(--radius);
  background: var(--white);
}

header {
  display: flex;
  align-items: center;
  justify-content: space-between;
  gap: 0.5rem;
  margin-bottom: 0.7rem;
}

ol { max-height: 32rem; margin: 0; padding: 0; overflow-y: auto; list-style: none }

.entry, .blank {
  margin: 0;
  padding: 0.6rem 0.25rem;
  border-top: 1px solid #c9d6e3;
  font: 1rem/1.3 var(--serif);
}

.entry button { color: var(--ink); font: 700 1.05rem var(--serif); text-align: left }
.blank, .resolution { font-style: italic }
.date { color: var(--faded); font-style: italic }
.resolution { color: var(--red) }
.rereading { width: min(68rem, 94vw); max-width: none; background: var(--paper); color: var(--ink) }

/* With large type on a phone, two panels side by side would have no room for a word. */
@media (width < 16rem) {
  .rereading :global(.panels) { grid-template-columns: 1fr }
}
