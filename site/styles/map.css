/* The desert, by day and by night. */
:root {
  --ground: #f0d9a8;
  --map-ink: #4a2c17;
  --sky: #cfe6e8;
  --sun: #fbc95c;
  --far-hills: #dfc0a4;
  --mesas: #c8764a;
  --cactus: #7f9a5c;
  --grass: #bda764;
  --rock: #d2ae7e;
  --verge: #d5b176;
  --road: #fbefd2;
  --marker: #ecd7ab;
  --roof: #5e3620;
}

@media (prefers-color-scheme: dark) {
  :root {
    --ground: #3d3126;
    --map-ink: #f3e3c6;
    --sky: #232a45;
    --sun: #ece6d2;
    --far-hills: #373450;
    --mesas: #523a3e;
    --cactus: #4e6344;
    --grass: #655836;
    --rock: #554434;
    --verge: #2c231b;
    --road: #66523c;
    --marker: #4d3d2c;
    --roof: #24160e;
  }
}

.map {
  display: block;
  width: 100%;
  border-radius: calc(var(--radius) * 1.5);
  overflow: hidden;
  user-select: none;

  text { text-anchor: middle; font-weight: 700; fill: var(--map-ink) }
  path { stroke-linecap: round; stroke-linejoin: round }

  .sky { fill: var(--sky) }
  .sun { fill: var(--sun) }
  .far-hills { fill: var(--far-hills) }
  .mesas { fill: var(--mesas) }
  .ground { fill: var(--ground) }
  .cactus { fill: none; stroke: var(--cactus); stroke-width: 7 }
  .grass { fill: none; stroke: var(--grass); stroke-width: 2.5 }
  .rock { fill: var(--rock) }
  .verge { fill: none; stroke: var(--verge); stroke-width: 52 }
  .road { fill: none; stroke: var(--road); stroke-width: 44 }

  .space > circle { fill: var(--marker) }
  .marker { font-size: 16px }
  .post > circle { fill: #a8431c }
  .post > .marker { fill: #fff }

  .wall { fill: #96623a }
  .roof { fill: var(--roof) }
  .door { fill: #3d2415 }
  .window { fill: #ffdf8e }
  .rack { fill: var(--road); stroke: var(--verge); stroke-width: 1.5 }
  .shoe { fill: none; stroke: var(--map-ink); stroke-width: 3 }

  .place {
    font: 700 17px var(--font-heading);
    stroke: var(--ground);
    stroke-width: 5;
    paint-order: stroke;
  }

  .speech { font: italic 600 14px var(--font-heading); fill: #4a2c17 }

  .pole { stroke: #6b4528; stroke-width: 4 }
  .flag { fill: #3f6b57 }
  .finish .flag { fill: #b3301f }
  .signpost text { fill: #fff; font-size: 14px }

  .pick { fill: transparent; stroke-width: 3; cursor: pointer; outline: none }
  .pick:is(:hover, :focus-visible) { stroke: var(--ring); stroke-dasharray: 7 5 }
}
