.notebook { min-width: 0; min-height: 16rem; --border: var(--track); }
.notebook :global([role="tabpanel"]) { padding-top: 0.8rem; }
.notebook :global(:is(td, th)) { background: var(--tile); white-space: normal; }
p { margin: 0 0 0.7rem; color: var(--quiet-text); }
ul {
  display: grid;
  grid-template-columns: repeat(4, minmax(0, 1fr));
  gap: 0.5rem;
  margin: 0;
  padding: 0;
}
small { color: var(--quiet-text); }

.move { grid-template-columns: auto 1fr; gap: 0 0.7rem; --badge-size: 2.6rem; }
.move > :global(svg) { grid-row: span 2; }
.done { box-shadow: inset 0 0 0 1.5px var(--coral); }
.done small { color: var(--coral-text); }

.partners {
  display: grid;
  grid-template-columns: repeat(5, minmax(0, 2.6rem));
  gap: 0.3rem;
  --badge-size: 100%;
}
.stamp { display: grid; aspect-ratio: 1; }
.seen { opacity: 0.22; filter: grayscale(1); }

@media (max-width: 62rem) {
  ul { grid-template-columns: repeat(2, minmax(0, 1fr)); }
}
