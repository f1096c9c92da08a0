.surface { fill: #a9ece8; opacity: 0.3; }
.air { fill: #ffffff14; stroke: #d8fff4; stroke-width: 1.2; opacity: 0; }

@media (prefers-reduced-motion: no-preference) {
  .surface { animation: ripple 7s linear infinite; }
  .beams { animation: sway 11s ease-in-out infinite alternate; }
  .weed { animation: sway 4s ease-in-out infinite alternate; }
  .air { animation: rise 7.5s linear infinite; }
}

@keyframes ripple { to { transform: translateX(160px); } }
@keyframes sway { from { transform: skewX(-4deg); } to { transform: skewX(4deg); } }
@keyframes rise { 10%, 90% { opacity: 0.55; } to { transform: translate(-14px, -480px); } }
