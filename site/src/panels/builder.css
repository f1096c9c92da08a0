.shelf {
  display: grid;
  grid-template-columns: repeat(4, 1fr);
  gap: 0.375rem;
  --badge-size: 2.4rem;
}

.shelf button {
  flex-direction: column;
  gap: 0.2rem;
  height: auto;
  padding: 0.45rem 0.1rem 0.3rem;
  background-color: #eee2c6;
  font-size: 0.72rem;
}

.shelf button:enabled:hover { background-color: #e4d3ac; }

.layers :global(ul) { gap: 0.25rem; margin: 0; }
.layers :global(li) { gap: 0.15rem; padding: 0.2rem; }
.layer {
  container-type: inline-size;
  display: flex;
  flex: 1;
  flex-wrap: wrap;
  align-items: center;
  gap: 0.3rem;
}
.layer strong { flex: 1; min-width: 0; padding-left: 0.15rem; font-size: 0.85rem; line-height: 1.1; }

.latch-picker {
  --badge-size: 1.6rem;
  flex: none;
  gap: 0;
  width: 4.1rem;
  min-width: 0;
  padding-block: 0;
  padding-left: 0.4rem;
  font-size: 0.75rem;
}

/* Where one line is too short, the latches and the cross go under the vessel's name. */
@container (width < 16.9rem) {
  .layer strong { flex-basis: calc(100% - 3rem); }
  .latch-picker { flex-grow: 1; }
}

.choice { display: grid; flex: 1; text-align: left; }
.key-picker { display: flex; align-items: center; gap: 0.6rem; white-space: nowrap; }
.key-picker select { flex: 1; }
