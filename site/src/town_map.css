.map {
  container-type: inline-size;
  align-self: start;
  border: var(--line);
  border-radius: var(--radius);
  overflow: hidden;
}

.map:has(:global(.zoomable-frame:focus-visible)) {
  outline: 2px solid var(--red);
  outline-offset: 2px;
}

/* The buttons don't shrink with the town. Once its empty corner is too small, they go below it. */
@container (width < 44rem) {
  .map :global(.zoomable-buttons) {
    position: static;
    justify-content: end;
    padding: 0.25rem;
    border-top: var(--line);
    background: var(--white);
  }
}

.name {
  font: italic 700 14px var(--serif);
  stroke: var(--white);
  stroke-width: 3.5;
  paint-order: stroke;
}

.query { font: 700 26px var(--serif); stroke: var(--gold); stroke-width: 6; paint-order: stroke }
.marker text { stroke: none; font: 700 15px var(--font-sans) }
.marker.asleep text, .away text { fill: var(--white) }
.away text { stroke: none; font: 700 13px var(--font-sans) }
.faded { filter: grayscale(1); opacity: 0.4 }
.thread { stroke-width: 2.5; stroke-dasharray: 3 7; opacity: 0.75 }
.taken { stroke: #6b2f8c; stroke-width: 5; stroke-dasharray: 2 8; opacity: 1 }
.thread.asleep { stroke: var(--ink); stroke-width: 1.5; stroke-dasharray: 14 7; opacity: 0.7 }
.broken { stroke: var(--red); stroke-width: 2; opacity: 0.5 }

@media (prefers-reduced-motion: no-preference) {
  .traveler { transition: translate 1s ease-in-out }
  .taken:not(.broken, .asleep) { animation: flow 0.7s linear 20 }
  .query { animation: wonder 0.5s calc(var(--beat) * -0.17s) infinite alternate }
  .alive { animation: sway 2.2s ease-in-out calc(var(--beat) * -0.7s) infinite alternate }

  :is(.mackerel, .crab, .dog, .hen) > .alive {
    animation: potter 9s ease-in-out calc(var(--beat) * -1.3s) infinite;
  }
}

@keyframes flow { to { stroke-dashoffset: -10 } }
@keyframes wonder { 0%, 40% { opacity: 0; translate: 0 8px } }
@keyframes sway { from { rotate: -2.5deg } to { rotate: 2.5deg } }

@keyframes potter {
  0%, 100% { transform: translateX(-12px) }
  46% { transform: translateX(12px) }
  50% { transform: translateX(12px) scaleX(-1) }
  96% { transform: translateX(-12px) scaleX(-1) }
}
