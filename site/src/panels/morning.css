.pin { position: absolute; translate: -50% -50%; }

.number-tag {
  display: grid;
  place-items: center;
  width: 1.4rem;
  height: 1.4rem;
  border-radius: 50%;
  background: var(--wet-mark);
  color: white;
  font-size: 0.8rem;
  font-weight: 700;
}

button.number-tag {
  width: 2.2rem;
  height: 2.2rem;
  border: 2px solid white;
  background: var(--primary);
  font-size: 1.2rem;
}

.clues { display: grid; gap: 0.5rem; margin: 0; padding: 0; list-style: none; }
.clues li {
  display: grid;
  gap: 0.25rem;
  margin: 0;
  padding: 0.55rem 0.7rem;
  border-radius: 0.6rem;
  background: #fffdf6;
}
.clues header { display: flex; align-items: center; gap: 0.3rem; --badge-size: 1.6rem; }
.clues h3 { flex: 1; padding-left: 0.2rem; font-size: 0.95rem; }
.lesson { color: #a3321a; font-weight: 700; }
.follow { min-height: 2.9rem; background: var(--wet-mark); color: white; font-size: 1rem; }

/* The two spots of light are the octopus's eyes. */
.nightfall {
  --eye: #fff4d6;
  position: absolute;
  inset: 0;
  display: grid;
  place-items: center;
  background:
    radial-gradient(0.6% 0.96% at 11.4% 65.3%, var(--eye) 90%, transparent),
    radial-gradient(0.6% 0.96% at 13.2% 65.3%, var(--eye) 90%, transparent),
    #07142bf7;
  color: var(--bright-text);
  font: italic 1.8rem var(--font-heading);
  opacity: 0;
  pointer-events: none;
}

@media (prefers-reduced-motion: no-preference) {
  .nightfall { animation: dawn 2s; }
  button.number-tag { animation: beckon 1.4s infinite; }
}

@keyframes dawn { 0%, 50% { opacity: 1; } }
@keyframes beckon {
  from { box-shadow: 0 0 0 0 color-mix(in srgb, var(--primary) 66.7%, transparent); }
  to { box-shadow: 0 0 0 1rem transparent; }
}
