.summary { display: block; margin: 0; }
.summary div {
  display: flex;
  justify-content: space-between;
  padding: 0.35rem 0;
  border-top: 1px solid #e2d6b9;
}
dd { margin: 0; font-weight: 700; }

.score {
  display: grid;
  justify-items: center;
  gap: 0.1rem;
  padding: 0.8rem;
  border-radius: 0.75rem;
  background: var(--tile);
  color: var(--bright-text);
}
.score strong { font-family: var(--font-heading); font-size: 1.2rem; }
.score p { color: var(--quiet-text); font-size: 0.85rem; }
.stars { display: flex; gap: 0.3rem; color: #4f7184; }
.stars :global(svg) { width: 2.2rem; height: 2.2rem; }
.earned { color: #ffc933; }
.earned :global(svg) { fill: currentColor; }
