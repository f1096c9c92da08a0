.trials { grid-area: trials; display: flex; align-items: center; gap: 0.5rem 1.25rem; }
header { display: grid; gap: 0.1rem; }
.prawns {
  --badge-size: 1.5rem;
  display: flex;
  align-items: center;
  gap: 0.4rem;
  margin: 0;
  color: var(--coral-text);
  font-size: 0.85rem;
}
ol {
  display: grid;
  flex: 1;
  grid-template-columns: repeat(4, minmax(0, 1fr));
  gap: 0.5rem;
  margin: 0;
  padding: 0;
}

.trial {
  grid-template-columns: auto 1fr;
  align-content: center;
  gap: 0 0.6rem;
  padding: 0.4rem 0.6rem;
}
.pieces { display: flex; grid-row: span 2; align-items: center; gap: 0.15rem; }
small { display: flex; align-items: center; gap: 0.2rem; color: var(--quiet-text); }
.is-passed { box-shadow: inset 0 0 0 1.5px var(--good-news); }
.is-passed small { color: var(--good-news); }
:is(.is-missed, .is-cut_short) h3 { color: var(--quiet-text); text-decoration: line-through; }
:is(.is-missed, .is-cut_short) .pieces { opacity: 0.35; filter: grayscale(1); }

@media (max-width: 75rem) {
  .trials { flex-direction: column; align-items: stretch; }
  header { display: flex; flex-wrap: wrap; justify-content: space-between; }
}

@media (max-width: 62rem) {
  ol { grid-template-columns: repeat(2, minmax(0, 1fr)); }
}

@media (max-width: 30rem) {
  .trial { grid-template-columns: 1fr; padding-block: 0.6rem; }
  .pieces { grid-row: auto; margin-bottom: 0.3rem; }
}
