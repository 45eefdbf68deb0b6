@import "stet/look";

@palette { color: #b8402c; gray: warm }

:root {
  --ink: #263247;
  --faded: #5b6270;
  --paper: #f8f0dc;
  --white: #fffdf6;
  --gold: #f6bd2f;
  --butter: #fdeeb5;
  --red: #b8402c;
  --line: 2.5px solid var(--ink);
  --serif: "Iowan Old Style", "Palatino Linotype", Palatino, Georgia, "Liberation Serif", serif;
  --radius: 5px;
}

html, body, main.light { background: var(--paper); color: var(--ink) }

main {
  display: grid;
  grid-template-columns: minmax(0, 1fr);
  gap: 0.9rem;
  max-width: 82rem;
  margin: auto;
  padding: 1rem clamp(0.75rem, 2vw, 1.5rem) 3rem;
}

h1 {
  font-size: clamp(1.9rem, 3.4vw, 2.7rem);
  font-style: italic;
  font-weight: 700;
  line-height: 1.1;
}

h2 { font-size: 1.45rem; font-weight: 700 }
h3 { font-size: 1.1rem; font-weight: 700 }
h1, h2, h3 { font-family: var(--serif); letter-spacing: 0 }
h1, h2, h3, p, figure { margin: 0 }
h2:focus { outline: none }

.tale { display: grid; grid-template-columns: minmax(0, 1fr); gap: 1.25rem; margin: 0; padding: 0 }
.spread { display: grid; grid-template-columns: minmax(0, 1fr); gap: 1.25rem }

@media (width >= 60rem) {
  .spread { grid-template-columns: minmax(0, 1fr) 25.5rem }
}

button.small:not(.primary, .link) {
  border: 1.5px solid var(--ink);
  background: var(--white);
  color: var(--ink);
}

button.small:not(.primary, .link):enabled:hover { background: var(--butter) }
button.small:disabled { opacity: 0.5 }

/* In their usual corner, the farewells would cover the strip's buttons. */
.toasts { --toasts-inset: 1.5rem auto auto 1rem }
.toasts:popover-open { display: grid; grid-template-columns: minmax(0, 1fr) }
.toast { background: var(--ink); color: var(--white); font: italic 1.15rem/1.25 var(--serif) }
.toast button { color: inherit }

/* A warning stays up during play, so it's small. It's first, so no farewell pushes it out of sight. */
.toast[data-kind=warning] {
  order: -1;
  gap: 0.4rem;
  padding: 0.4rem 0.25rem 0.4rem 0.6rem;
  background: var(--red);
  font: 0.85rem/1.2 var(--font-sans);
}

.toast button:not(.toast-dismiss) { padding-inline: 0.4rem; background: var(--white); color: var(--ink) }

/* Every drawing is outlined with the same pen. */
.ink {
  display: block;
  width: 100%;
  fill: none;
  stroke: var(--ink);
  stroke-width: 2;
  stroke-linecap: round;
  stroke-linejoin: round;
}

.ink text { fill: var(--ink); text-anchor: middle }
.keepsake { width: var(--keepsake-size, 3.5rem) }
.sign { stroke: none; font: 700 10px var(--serif); letter-spacing: 1.5px }
.beads { stroke-width: 4; stroke-dasharray: 0 5 }
.gem { fill: var(--gem) }
.ring-engagement { --gem: #d9f4ff }
.ring-heirloom { --gem: #e0435f }
.ring-drowned { --gem: #2fc79a }
.ring-eternity { --gem: #a672f0 }
.rain { stroke: #6d9fcb; stroke-dasharray: 5 6 }

@media (prefers-reduced-motion: no-preference) {
  .clouds { animation: drift 24s ease-in-out infinite alternate; --drift: 70px }
  .waves { animation: drift 3s ease-in-out infinite alternate; --drift: 12px }
  .surf { animation: surf 3s ease-in-out infinite alternate }
  .rain { animation: rain 0.6s linear 25 }
}

@keyframes drift { to { translate: var(--drift) 0 } }
@keyframes surf { to { translate: -3px 7px; opacity: 0.3 } }
@keyframes rain { to { stroke-dashoffset: -11 } }
