ol { margin: 0; padding: 0; list-style: none; }
li { margin: 0; }

.commentary { display: contents; }

.arms { display: grid; grid-template-columns: repeat(8, 1fr); gap: 0.15rem; }
.arms li {
  display: grid;
  justify-items: center;
  padding-top: 0.3rem;
  border-radius: 0.6rem;
  font-size: 0.75rem;
}
.arms .active { background: #fbcfb4; font-weight: 700; }
.free { width: 2rem; height: 2rem; border: 1.5px dashed #b3a482; border-radius: 22%; }
.patience, .put-down { font-size: 0.85rem; }

.steps {
  flex: 1 1 auto;
  height: 12rem;
  max-height: calc(100dvh - var(--pinned-room) - 1.5rem);
  overflow-y: auto;
  border-top: 1px solid var(--paper-rule);
  font-size: 0.85rem;
}
.steps li {
  display: grid;
  grid-template-columns: 2.9rem 1fr;
  align-items: baseline;
  padding: 0.25rem 0.3rem;
}
.steps small { font-size: 0.65rem; letter-spacing: 0.04em; text-transform: uppercase; }
.steps .wrong_guess { color: #6f6553; }
.steps .discovery { border-radius: 0.4rem; background: var(--discovery); font-weight: 700; }

.pinned { display: grid; gap: 0.5rem; background: var(--paper); }

.thought {
  --badge-size: clamp(1.1rem, 3.2vw, 2.5rem);
  position: absolute;
  top: 7%;
  left: 40%;
  display: flex;
  flex-wrap: wrap;
  align-items: center;
  gap: 0.3em;
  max-width: 57%;
  padding: 0.5em 0.9em;
  border-radius: 1.4em;
  background: var(--paper);
  color: var(--ink);
  font: italic clamp(0.75rem, 1.6vw, 1.2rem) var(--font-heading);
}

.thought.discovery { background: var(--discovery); font-weight: 700; }

.thought::before, .thought::after {
  content: "";
  position: absolute;
  aspect-ratio: 1;
  border-radius: 50%;
  background: inherit;
}

.thought::before { bottom: -0.7em; left: -0.4em; width: 0.8em; }
.thought::after { bottom: -1.3em; left: -0.9em; width: 0.45em; }
