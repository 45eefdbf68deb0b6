.panels {
  display: grid;
  grid-template-columns: repeat(auto-fill, minmax(min(12rem, 46%), 1fr));
  gap: 0.75rem;
  margin: 0;
  padding: 0;
  list-style: none;
}

.panels:has(:global(.ending)) { grid-template-rows: auto auto auto 1fr }

/* Panels in a row share their three bands, so that their pictures line up. */
.panel {
  display: grid;
  grid-row: span 3;
  grid-template: subgrid / minmax(0, 1fr);
  gap: 0;
  margin: 0;
  overflow: hidden;
  border: var(--line);
  border-radius: var(--radius);
  background: var(--white);
  overflow-wrap: break-word;
}

.caption {
  min-height: 4.8rem;
  padding: 0.45rem 0.6rem;
  background: var(--butter);
  font: 1rem/1.25 var(--serif);
}

.scene { position: relative; border-block: 2px solid var(--ink); container-type: inline-size }

.inset {
  position: absolute;
  bottom: 2%;
  left: 40%;
  width: 20%;
  padding: 2%;
  border: 2px solid var(--red);
  border-radius: 50%;
  background: var(--white);
  --keepsake-size: 100%;
}

.arc { stroke-dasharray: 1 6 }

.bubble {
  position: absolute;
  right: 4%;
  bottom: 72%;
  min-width: 34%;
  max-width: 84%;
  padding: 0.3em 0.7em;
  border: 2px solid var(--ink);
  border-radius: 1.1em;
  background: white;
  font-size: 6.2cqw;
  font-weight: 700;
  line-height: 1.15;
  text-align: center;
}

.bubble::after {
  content: "";
  position: absolute;
  top: calc(100% - 4px);
  right: 18cqw;
  width: 10px;
  height: 10px;
  border: solid var(--ink);
  border-width: 0 2px 2px 0;
  background: white;
  rotate: 45deg;
}

.bubble.left { right: auto; left: 4% }
.bubble.left::after { right: auto; left: 18cqw }

.sound {
  position: absolute;
  top: 16%;
  right: 7%;
  color: var(--red);
  font: italic 700 13cqw var(--serif);
  -webkit-text-stroke: 4px white;
  paint-order: stroke;
  rotate: -7deg;
}

footer {
  display: flex;
  flex-wrap: wrap;
  align-items: center;
  justify-content: space-between;
  gap: 0.25rem;
  padding: 0.3rem 0.5rem;
  color: var(--faded);
  font-size: 0.78rem;
  line-height: 1.2;
}

/* The words wrap first. The coins only go below them if they won't fit beside the longest. */
.cause { flex: 1; max-width: 100% }
.yours { background: var(--red); color: white; font-weight: 700 }

@media (prefers-reduced-motion: no-preference) {
  .panel { animation: land 0.35s ease-out }
}

@keyframes land { from { opacity: 0; scale: 0.85; rotate: -3deg } }
