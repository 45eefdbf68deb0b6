.roof {
  padding: 1.1rem 1rem 0.7rem;
  clip-path: polygon(9% 0, 91% 0, 100% 100%, 0 100%);
  background: repeating-linear-gradient(transparent 0 14px, #0002 14px 16px), var(--red);
  color: white;
  text-align: center;
}

.roof p { font: italic 1.05rem var(--serif) }
.roof small { color: inherit; font: italic 0.9rem var(--serif) }

.rooms {
  display: grid;
  grid-template-columns: repeat(4, minmax(0, 1fr));
  gap: 3px;
  margin: 0 1.5%;
  padding: 3px;
  background: var(--ink);
  list-style: none;
  outline: none;
}

.room {
  display: flex;
  flex-direction: column;
  align-items: center;
  justify-content: center;
  gap: 0.15rem;
  margin: 0;
  padding: 0.6rem 0.35rem;
  background: radial-gradient(circle at 50% 0, var(--white), var(--butter) 75%) no-repeat;
  text-align: center;
  transition: box-shadow 0.8s, color 0.8s;
}

.room h3 { font-size: 1rem; line-height: 1.1 }
.room small { color: inherit; font-size: 0.76rem }
.makeshift { background: #dcd9cd }
.unlit { box-shadow: inset 0 0 0 10rem #333f58; color: #b9c1d2; --heart: #b9c1d2 }
.unlit :global(.keepsake) { filter: grayscale(1); opacity: 0.35 }

.vow {
  height: auto;
  max-width: 100%;
  padding-block: 0.3rem;
  line-height: 1.15;
  white-space: normal;
}

@media (width < 36rem) {
  .rooms { grid-template-columns: repeat(3, minmax(0, 1fr)) }
}
