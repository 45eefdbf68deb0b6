.almanac { display: grid; gap: 0.35rem; container-type: inline-size }
header { display: flex; flex-wrap: wrap; align-items: baseline; gap: 0 0.8rem }
header p { color: var(--faded); font: italic 0.92rem var(--serif) }
ol, ul, li { margin: 0; padding: 0; list-style: none }
ol { display: grid; grid-template-columns: repeat(2, minmax(0, 1fr)); gap: 0.5rem }

.quarter {
  overflow: hidden;
  border: 1.5px solid var(--faded);
  border-radius: var(--radius);
  background: var(--white);
}

h3 { display: flex; align-items: center; gap: 0.35rem; padding: 0.15rem 0.45rem; font-size: 1rem }
h3 { background: var(--tint) }
ul { display: grid; gap: 0.15rem; padding: 0.3rem 0.45rem; font: 0.92rem/1.1 var(--serif) }

.spring { --tint: #fbdde6 }
.summer { --tint: var(--butter) }
.autumn { --tint: #f7cfa6 }
.winter { --tint: #dbe7f5 }

.quarter[aria-current] { border-color: var(--ink); outline: 2px solid var(--ink); background: var(--tint) }
.quarter[aria-current] h3 { background: var(--ink); color: var(--white) }

@container (width >= 40rem) {
  ol { grid-template-columns: repeat(4, minmax(0, 1fr)) }
}

/* It's between the map and the choices until they're side by side, and then it's above both. */
@media (width >= 60rem) {
  .almanac { grid-area: 1 / 1 / auto / -1 }
}
