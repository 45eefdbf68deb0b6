.coins {
  display: inline-flex;
  flex: none;
  flex-wrap: wrap;
  gap: 0.12em;
  max-width: min(var(--purse-width, 8em), 100%);
  vertical-align: middle;
}

.coin {
  width: 1em;
  height: 1em;
  border: 1.5px solid var(--ink);
  border-radius: 50%;
  background: var(--gold);
  box-shadow: inset -0.14em -0.14em #d9951a;
  transition: background 0.5s, opacity 0.5s;
}

.spent { border-style: dashed; background: transparent; box-shadow: none; opacity: 0.55 }

.hearts {
  color: var(--heart, var(--red));
  font: 1rem/1 var(--serif);
  font-variant-emoji: text;
  white-space: nowrap;
}
