.is-flask { --tint: #8fe8b4; }
.is-box { --tint: #ffcf70; }
.is-jar { --tint: #8fd8ff; }
.is-tube { --tint: #cdb0ff; }
.is-hook { --tint: #e6eef2; }
.is-clip { --tint: #ff94c2; }
.is-knot { --tint: #f3dfb4; }
.is-padlock { --tint: #ffc933; }

.glass { fill: var(--tint); fill-opacity: 0.13; stroke: var(--tint); stroke-width: 3.5; }
.gleam { stroke: #fff; stroke-width: 4; opacity: 0.4; }
.rib { fill: none; stroke: var(--tint); stroke-width: 2; opacity: 0.4; }
.solid { fill: var(--tint); stroke: #14303f; stroke-width: 1.5; }
.plate { fill: #2c4756; }
.wire { fill: none; stroke: var(--tint); stroke-width: 4.5; filter: drop-shadow(0 0 1px #061821); }
.coil { stroke-width: 2.5; }
.shackle { stroke: #e6eef2; }
.cork { fill: #d39c62; }
.grain { fill: none; stroke: #5b3413; stroke-width: 1.8; opacity: 0.65; }
.knurl { stroke: #2a6f96; stroke-width: 16; stroke-dasharray: 2 6; stroke-linecap: butt; }
.crab { fill: #f2503f; }
.legs { fill: none; stroke: #d63c2f; stroke-width: 3.5; }
.prawn { fill: #ff9d85; }
.feelers { fill: none; stroke: #ff9d85; stroke-width: 1.6; }
.bands { fill: none; stroke: #d9573f; stroke-width: 1.6; }

.tiny .glass { stroke-width: 9; fill-opacity: 0.3; }
.tiny .rib { stroke-width: 5; opacity: 0.9; }

.piece-badge {
  flex: none;
  width: var(--badge-size, 2rem);
  height: var(--badge-size, 2rem);
  border-radius: 22%;
  background: #123c4f;
}

/* The delay gives an arm time to get there. */
.cork, .lid, .door, .flap, .bar, .jaw, .coil, .bow, .shackle, .knurl {
  transition: transform 0.5s 0.4s, stroke-dashoffset 0.6s 0.2s, opacity 0.3s 0.7s;
}

.undone .cork, .undone .lid { transform: translate(-46px, 10px) rotate(-18deg); opacity: 0; }
.undone .knurl { stroke-dashoffset: 48; }
.undone .door { transform: translateY(-80px); opacity: 0; }
.undone .flap { transform: rotate(-52deg) scaleY(0.6); }
.undone .bar { transform: rotate(100deg); }
.undone .jaw { transform: rotate(-20deg); }
.undone .coil { transform: translateY(6px) scaleY(0.3); }
.undone .bow { transform: scale(0.1); opacity: 0; }
.undone .shackle { transform: translate(18px, -7px) scaleX(-1); }
