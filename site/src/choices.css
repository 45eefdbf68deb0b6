.choices {
  display: grid;
  grid-template-rows: auto repeat(4, 1fr) auto;
  gap: 0.45rem;
  scroll-margin: 1rem;
}

.verb { display: grid; grid-template-columns: 3.3rem repeat(3, minmax(0, 1fr)); gap: 0.5rem }

h3 {
  align-self: center;
  color: var(--red);
  font-style: italic;
  line-height: 1.05;
  word-spacing: 3rem;
}

.choice {
  position: relative;
  display: grid;
  grid-template-rows: auto 1fr;
  place-items: center;
  justify-content: center;
  gap: 0;
  padding: 0.2rem 0.25rem;
  border: 2px solid var(--ink);
  border-radius: var(--radius);
  background: var(--white);
  box-shadow: 2px 2px var(--ink);
  font: 0.92rem/1.05 var(--serif);
  text-align: center;
  white-space: normal;
  transition: translate 0.1s;
}

.choice:enabled:hover { background: var(--butter); translate: -1px -1px }
.choice:disabled { box-shadow: none; opacity: 0.5 }
.choice svg { width: 2.9rem; height: auto; stroke-width: 2.8 }

/* Only the figure fades, so that the reason can be read. */
.away:disabled { border-style: dashed; background: none; color: var(--faded); opacity: 1 }
.away svg { filter: grayscale(1); opacity: 0.3 }

.reason {
  position: absolute;
  top: 0.5rem;
  max-width: 94%;
  padding: 0.15rem 0.3rem;
  border-radius: 3px;
  background: var(--ink);
  color: var(--white);
  font: italic 700 0.82rem/1.05 var(--serif);
}

.known {
  position: absolute;
  top: 0.2rem;
  right: 0.2rem;
  display: grid;
  place-content: center;
  width: 1.5rem;
  height: 1.5rem;
  border: 1.5px solid var(--ink);
  border-radius: 50%;
  background: var(--gold);
  font: 700 0.8rem var(--font-sans);
}

.too-dear { border-style: dashed; background: none }
.legend { color: var(--faded); font: italic 0.92rem var(--serif); text-align: right }
