.line { fill: none; }
.lifebuoy { stroke-dasharray: 11.8; stroke-linecap: butt; }
.wood { fill: none; stroke: #b48a58; stroke-width: 10; }
.books { stroke-width: 12; stroke-linecap: butt; }
text { fill: #27404f; font: italic 17px var(--font-heading); }
