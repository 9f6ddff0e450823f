.seat-0 { --rider: #1f63c6 }
.seat-1 { --rider: #c62842 }
.seat-2 { --rider: #1c7d4d }
.seat-3 { --rider: #7c3fc0 }
.seat-4 { --rider: #b85c00 }
.seat-5 { --rider: #0a7b8a }

@media (width >= 60rem) {
  .racing { grid-template-rows: auto 1fr }
  .racing > :first-child { grid-row: span 2 }
}

.horse-picture .horse-figure { filter: drop-shadow(0 0 0.8px #4a2c17) }
.horse-picture { flex: none; width: 3.5rem }
.far-legs { filter: brightness(0.78) }

/* The riders on the map. */
.piece { filter: drop-shadow(0 0 1.2px var(--map-ink)) }
.piece .pin { fill: var(--rider); stroke: #fff; stroke-width: 2 }
.map .piece text { fill: #fff; font-size: 14px }

@media (prefers-reduced-motion: no-preference) {
  .piece { transition: translate 0.8s ease-in-out }
  .piece.moving .horse-figure { animation: prance 0.9s ease-in-out infinite }
  .pips i { transition: background-color 0.5s }
}

@keyframes prance { 50% { translate: 0 -6px } }

.riders {
  display: grid;
  grid-template-columns: repeat(auto-fill, minmax(min(13.5rem, 45%), 1fr));
  gap: 0.5rem;
  padding: 0;
}

.riders li {
  display: flex;
  align-items: center;
  gap: 0.6rem;
  margin: 0;
  padding: 0.5rem 0.75rem;
  border: 1px solid var(--border);
  border-radius: var(--radius);
  background: var(--card);
}

.riders li[aria-current] { border-color: var(--rider); box-shadow: 0 0 0 1px var(--rider) }
.riders li > div { display: grid; min-width: 0; overflow-wrap: anywhere }

.riders .pin {
  display: grid;
  place-items: center;
  flex: none;
  width: 1.75rem;
  height: 1.75rem;
  border-radius: 50%;
  background: var(--rider);
  color: #fff;
  font-weight: 700;
}

/* The rider's own panel. */
.saddle { outline: none }
.saddle.my-turn { border-color: var(--primary); box-shadow: 0 0 0 2px var(--primary) }
.turn { flex-wrap: nowrap; overflow-wrap: anywhere }
.turn .badge { flex: none; font-variant-numeric: tabular-nums }

.mount { display: flex; align-items: center; gap: 1rem }

.mount .horse-picture {
  width: 6.5rem;
  padding: 0.4rem;
  border-radius: var(--radius);
  background: #f0d9a8;
}

.mount > div { display: grid; flex: 1; gap: 0.2rem }
.strength strong { font: 700 1.75rem/1 var(--font-heading) }
.pips { display: flex; gap: 2px }
.pips i { flex: 1; height: 0.75rem; border-radius: 2px; background: var(--accent) }
.pips i:nth-child(3n) { margin-inline-end: 2px }
.pips .full { background: var(--success-mark) }

.paces { display: grid; grid-template-columns: repeat(3, minmax(0, 1fr)); gap: 0.5rem }

.pace {
  display: grid;
  align-content: start;
  gap: 0.15rem;
  height: auto;
  padding: 0.6rem 0.25rem;
  white-space: normal;
}

.pace:enabled { background: var(--primary); color: var(--primary-foreground) }
.pace:enabled:hover { background: var(--primary-hover) }
.pace small { display: block; color: inherit; font-weight: 400 }
.pace.to-post .where { font-weight: 700 }

/* Waiting horses, and swapping for one. */
.at-post {
  --gap: 0.6rem;
  padding: 0.75rem;
  border-radius: var(--radius);
  background: var(--warning-soft);
}

.stalls { display: grid; gap: 0.5rem; padding: 0 }
.stalls li { display: flex; align-items: center; gap: 0.6rem; margin: 0 }
.stalls .horse-picture { padding: 0.2rem; border-radius: var(--radius); background: #f0d9a8 }

.stalls .about {
  display: grid;
  flex: 1;
  justify-items: start;
  min-width: 0;
  overflow-wrap: anywhere;
}

.stalls q { font-style: italic }

.post-grid {
  display: grid;
  grid-template-columns: repeat(auto-fill, minmax(16rem, 1fr));
  gap: 1rem;
}

.posts h3 { margin-block-end: 0.4rem; font-size: 1rem }

.reputation {
  display: flex;
  align-items: center;
  flex-wrap: wrap;
  gap: 0.25rem;
  margin-block-start: 0.15rem;
}

.reputation:empty { display: none }

.boast-dialog { width: 32rem }
.boast-strength input { flex: 1; min-width: 6rem }
.boast-strength output { min-width: 2rem; font: 700 1.75rem/1 var(--font-heading); text-align: end }
.boast-strength .badge { justify-content: center; min-width: 7rem }
.lines { --gap: 0.35rem }

.trust-or-call { display: grid; gap: 0.5rem; min-width: 0; border: 0; overflow-wrap: anywhere }
.terms { display: block }

/* With a stake to explain, the dialog is taller than a phone. */
.boast-dialog footer {
  position: sticky;
  bottom: -1.5rem;
  padding-block-end: 1.5rem;
  background: var(--card);

  &:last-child { margin-block-end: -1.5rem }
}

.log { max-height: 14rem; overflow-y: auto; overflow-wrap: anywhere }

.log h3 {
  margin-block: 0.75rem 0.25rem;
  font: 600 0.75rem var(--font-sans);
  letter-spacing: 0.05em;
  text-transform: uppercase;
  color: var(--muted-foreground);
}

.log h3:first-child { margin-block-start: 0 }
.log p { margin: 2px 0; padding: 0.15rem 0.6rem; border-inline-start: 3px solid var(--rider) }
.log .notable { background: var(--warning-soft) }
.log .private, .latest-outcomes p { background: var(--accent) }
.private .badge { background: var(--card) }
.latest-outcomes { display: grid; gap: 0.25rem }
.latest-outcomes:empty { position: absolute }
.latest-outcomes p { margin: 0; padding: 0.5rem 0.75rem; border-radius: var(--radius) }
.talk { --gap: 0.6rem; --rider: var(--border) }
.talk .mine { --rider: var(--primary) }

.result {
  justify-items: center;
  align-items: center;
  text-align: center;
  overflow-wrap: anywhere;
  border-color: var(--rider);
  box-shadow: 0 0 0 2px var(--rider);
}

.result .horse-picture {
  box-sizing: content-box;
  width: 8rem;
  padding: 1.5rem 1.2rem;
  border-radius: 50%;
  background: #f0d9a8;
}

.result button { align-self: center; justify-self: center }
.board .result h2 { font: 700 1.75rem var(--font-heading) }

/* The boasts. Eight columns don't fit under the winner, so a row has the boast on one line and what
   came of it on the next, and each cell has its own label. */
.boast-list { --gap: 0.5rem }
.best-bluffer { font-weight: 700 }

.boast-rows {
  table, tbody { display: block; width: auto; min-width: 0 }
  thead { display: none }

  tbody tr {
    display: grid;
    grid-template-columns: 5fr 5fr 6fr 4fr;
    gap: 0.35rem 0.5rem;
    padding-block: 0.75rem;
    border-block-start: 1px solid var(--border);
  }

  tbody td { all: unset; min-width: 0; overflow-wrap: anywhere }
  tbody td:nth-child(-n + 4) { font-weight: 600 }

  tbody td::before {
    content: attr(data-label);
    display: block;
    font-size: 0.75rem;
    font-weight: 400;
    color: var(--muted-foreground);
  }
}

/* Beside the map, a long list would push the story and the talk out of sight. */
@media screen and (width >= 60rem) { .boast-rows { max-height: 28rem } }
