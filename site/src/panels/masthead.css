header { display: flex; flex-wrap: wrap; align-items: center; gap: 0.5rem 1.5rem; }
h1 { margin: 0 auto 0 0; color: var(--bright-text); font-size: 1.7rem; }
.gauge { font-size: 0.85rem; font-weight: 600; }
.course { display: flex; align-items: center; gap: 0.25rem; height: 1.1rem; }
.leg { width: 0.7rem; height: 0.7rem; border-radius: 50%; background: var(--mood, var(--track)); }
.today { outline: 2px solid var(--bright-text); outline-offset: 1px; }
.level {
  width: 7.5rem;
  height: 0.7rem;
  border-radius: 1rem;
  background: var(--track);
  overflow: hidden;
}
.level div { height: 100%; background: var(--coral); transition: width 1s; }
button { background-color: #1b3d51; }

@media (max-width: 40rem) {
  h1 { font-size: 1.35rem; }
}
