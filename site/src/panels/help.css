.welcome { padding-bottom: 0.7rem; border-bottom: 1px solid #cdbf9f; }
.help { width: 38rem; background: #faf3e3; color: #2b2620; }
.help h2 { outline: none; font-size: 1.35rem; }
.help :is(p, ul) { margin-block: 0.8rem; color: inherit; }
li::marker { color: var(--mood); }
