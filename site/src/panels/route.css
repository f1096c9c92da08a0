.route { grid-area: route; display: grid; align-content: start; gap: 0.5rem; }
header {
  display: flex;
  flex-wrap: wrap;
  align-items: baseline;
  justify-content: space-between;
  gap: 0 0.8rem;
}
li header { min-height: 1.6rem; gap: 0; }
p { margin: 0; font-size: 0.85rem; }
.margin { margin-right: auto; color: var(--good-news); }
.gone { color: #ff9f80; font-weight: 700; }
.spares { color: var(--quiet-text); }
ol {
  display: grid;
  grid-template-columns: repeat(auto-fit, minmax(10.5rem, 1fr));
  gap: 0.5rem;
  margin: 0;
  padding: 0;
}
.spare {
  min-height: 1.5rem;
  padding: 0 0.45rem;
  background-color: var(--tile-control);
  font-size: 0.75rem;
}

.needs { display: flex; gap: 0.6rem; --badge-size: 2.4rem; }
.need {
  position: relative;
  display: grid;
  justify-items: center;
  gap: 0.1rem;
  color: var(--quiet-text);
  font-size: 0.75rem;
}
.known { color: var(--coral-text); }
.known > :global(svg) { box-shadow: 0 0 0 2px var(--coral); }

.tick {
  position: absolute;
  top: -0.35rem;
  right: -0.35rem;
  display: grid;
  padding: 1px;
  border-radius: 50%;
  background: var(--coral);
  color: var(--sea);
}
