/* Like a real octopus, it shows its mood in its color. */
.octopus { --skin: var(--coral); --shade: #b9503a; }
.delighted { --skin: var(--delighted); --shade: #c23e63; }
.amused { --skin: var(--amused); --shade: #bd6428; }
.bored { --skin: var(--bored); --shade: #786462; }
.sulking { --skin: #7d6a9c; --shade: #473a63; }

.skin, .web, .freckle { fill: var(--skin); transition: fill 1s, stroke 1s; }
.skin { stroke: var(--shade); stroke-width: 2; }
.freckle { fill: var(--shade); opacity: 0.3; }
.sheen { fill: none; stroke: #fff; stroke-width: 7; opacity: 0.3; }
.suckers { fill: none; stroke: #ffe7d1; stroke-width: 5; stroke-dasharray: 0 11; opacity: 0.85; }
.pupil { fill: #231a2b; }

.eyelid { opacity: 0; }
.bored .eyelid { opacity: 1; }
.sulking .eyelid { opacity: 1; transform: rotate(-22deg); }
.delighted .pupil { transform: scaleY(1.7); }

@media (prefers-reduced-motion: no-preference) {
  .mantle { animation: breathe 2.2s ease-in-out infinite alternate; }
}

@keyframes breathe { to { transform: scale(1.03, 1.05); } }
