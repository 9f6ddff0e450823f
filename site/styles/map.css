:root {
  --ground: light-dark(#f0d9a8, #3d3126);
  --map-ink: light-dark(#4a2c17, #f3e3c6);
}

.map {
  display: block;
  width: 100%;
  border-radius: calc(var(--radius) * 1.5);
  overflow: hidden;
  user-select: none;

  text { text-anchor: middle; font-weight: 700; fill: var(--map-ink) }
  path { stroke-linecap: round; stroke-linejoin: round }

  .sky { fill: light-dark(#cfe6e8, #232a45) }
  .sun { fill: light-dark(#fbc95c, #ece6d2) }
  .far-hills { fill: light-dark(#dfc0a4, #373450) }
  .mesas { fill: light-dark(#c8764a, #523a3e) }
  .ground { fill: var(--ground) }
  .cactus { fill: none; stroke: light-dark(#7f9a5c, #4e6344); stroke-width: 7 }
  .grass { fill: none; stroke: light-dark(#bda764, #655836); stroke-width: 2.5 }
  .rock { fill: light-dark(#d2ae7e, #554434) }
  .verge { fill: none; stroke: light-dark(#d5b176, #2c231b); stroke-width: 52 }
  .road { fill: none; stroke: light-dark(#fbefd2, #66523c); stroke-width: 44 }

  .space > circle { fill: light-dark(#ecd7ab, #4d3d2c) }
  .marker { font-size: 16px }
  .post > circle { fill: #a8431c }
  .post > .marker { fill: #fff }

  .wall { fill: #96623a }
  .roof { fill: light-dark(#5e3620, #24160e) }
  .door { fill: #3d2415 }
  .window { fill: #ffdf8e }
  .shoe { fill: none; stroke: var(--map-ink); stroke-width: 3 }
  .place { font: 700 17px var(--font-heading); stroke: var(--ground); stroke-width: 5; paint-order: stroke }

  .pole { stroke: #6b4528; stroke-width: 4 }
  .flag { fill: #3f6b57 }
  .finish .flag { fill: #b3301f }
  .signpost text { fill: #fff; font-size: 14px }

  .pick { fill: transparent; stroke-width: 3; cursor: pointer; outline: none }
  .pick:is(:hover, :focus-visible) { stroke: var(--ring); stroke-dasharray: 7 5 }
}
