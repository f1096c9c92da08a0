.smear { fill: none; stroke: #38b6e0; stroke-width: 21; stroke-dasharray: 1; opacity: 0.28; }
.print { fill: #e4f9ff; stroke: #1787b5; stroke-width: 2; }

@media (prefers-reduced-motion: no-preference) {
  .smear { animation: spread 0.9s linear; }
  .print { animation: press 0.2s backwards; }
}

@keyframes spread { from { stroke-dashoffset: 1; } }
@keyframes press { from { opacity: 0; } }
