section { display: grid; gap: 0.6rem; scroll-margin: 1rem }
header { display: flex; flex-wrap: wrap; align-items: center; gap: 0.25rem 1rem; min-height: 2.1rem }
h2 { margin-right: auto }
.account { display: flex; flex-wrap: wrap; align-items: center; gap: 0.2rem 0.6rem; font: italic 1.1rem var(--serif); --purse-width: none }
