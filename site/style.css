@import "stet/look";

@palette { color: #c8492b; gray: warm }

svg { stroke-linecap: round; stroke-linejoin: round; }
.stage > svg { display: block; width: 100%; }
