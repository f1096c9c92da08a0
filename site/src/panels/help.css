.welcome {
  margin: 0;
  padding: 0.8rem 1rem;
  background: var(--tile-sheer);
  color: var(--bright-text);
}
.welcome strong { display: block; font-family: var(--font-heading); }

@media (min-width: 75rem) {
  .welcome { position: absolute; top: 8%; right: 4%; width: 52%; border-radius: 0.8rem; font-size: 1rem; }
}

.help { width: 38rem; background: var(--paper); color: var(--ink); }
.help h2 { outline: none; font-size: 1.35rem; }
.help :is(p, ul) { margin-block: 0.8rem; color: inherit; }
li::marker { color: var(--mood); }
