.lesson {
  display: flex;
  flex-direction: column;
  grid-row: span 3;
  gap: 0.5rem;
  margin: 0;
  padding: 0.7rem 0.5rem;
  border: 2.5px dashed var(--red);
  border-radius: var(--radius);
  text-align: center;
  outline: none;
  scroll-margin: 1rem;
}

h3 { color: var(--red); font-size: 1.25rem; font-style: italic }
.weak-link { display: grid; flex: 1; gap: 0.25rem; place-content: center; justify-items: center }
.weak-link p { font: 1rem/1.15 var(--serif) }
.onward { display: grid; gap: 0.4rem; justify-items: center }
.onward button { max-width: 100%; height: auto; white-space: normal }
