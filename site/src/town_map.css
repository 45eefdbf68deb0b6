.map { border: var(--line); border-radius: var(--radius); overflow: hidden }
.name { font: italic 700 14px var(--serif); stroke: var(--white); stroke-width: 3.5; paint-order: stroke }

@media (prefers-reduced-motion: no-preference) {
  .alive { animation: sway 2.2s ease-in-out calc(var(--beat) * -0.7s) infinite alternate }
  :is(.mackerel, .crab, .dog, .hen) > .alive { animation: potter 9s ease-in-out calc(var(--beat) * -1.3s) infinite }
}

@keyframes sway { from { rotate: -2.5deg } to { rotate: 2.5deg } }

@keyframes potter {
  0%, 100% { transform: translateX(-12px) }
  46% { transform: translateX(12px) }
  50% { transform: translateX(12px) scaleX(-1) }
  96% { transform: translateX(-12px) scaleX(-1) }
}
