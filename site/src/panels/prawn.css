.prawn-picker {
  display: flex;
  align-items: center;
  gap: 0.5rem;
  padding-top: 0.5rem;
  border-top: 1px solid var(--paper-rule);
}
.prawn-picker > strong { white-space: nowrap; }
.prawn-picker > p { font-size: 0.85rem; }
.prawn-picker > :global(button) { flex: 1; min-width: 0; }

:global(.hiding-places) { width: min(22rem, 100vw - 1rem); }
:global(.hiding-places [role="listbox"]) { background: var(--tile); }
:global(.hiding-places [role="option"]) { gap: 0.25rem; padding-block: 0.4rem; }
:global(.hiding-places [role="option"]:focus) { background: var(--tile-control); }
:global(.hiding-places .needs) { --badge-size: 1.7rem; gap: 0; }
:global(.hiding-places .need) { width: 3.1rem; gap: 0; font-size: 0.7rem; }
:global(.hiding-places .tick) { top: -0.25rem; right: 0.25rem; }
.place { display: grid; flex: 1; text-align: left; white-space: normal; }
.place small { color: var(--quiet-text); }
