@import "stet/look";
@import "./styles/map.css";

/* Saddle leather. The build works out the page's other colors from this one. */
@palette { color: #a8431c; gray: warm }

:root {
  --font-heading: Rockwell, "Roboto Slab", "Bookman Old Style", Georgia, serif;
  --background: light-dark(#fdf9f1, #191512);
}

.slim { max-width: 28rem }

/* A map, with a panel beside it. */
.board { display: grid; grid-template-columns: minmax(0, 1fr) 22rem; gap: 1.5rem; align-items: start; max-width: none }
@media (width < 60rem) { .board { grid-template-columns: minmax(0, 1fr) } }

.trail-tools input { flex: 1; min-width: 3rem }
.trail-tools output { min-width: 5rem; font-weight: 600 }
.post-settings {
  display: grid;
  grid-template-columns: repeat(auto-fill, minmax(14rem, 1fr));
  gap: 0.5rem;
  padding: 0;

  li { display: flex; align-items: center; gap: 0.25rem; margin: 0; padding: 0.5rem 0.75rem; border: 1px solid var(--border); border-radius: var(--radius); background: var(--card) }
  div { display: grid; flex: 1 }
}

.sign-in { width: 100%; max-width: 24rem; margin-inline: auto }
.signed-out { visibility: hidden }
.sign-in-again { width: 26rem; border: 0; background: none; box-shadow: none }
.sign-in-again[open] { display: grid; gap: 1rem }
.sign-in-again > .row { order: -1 }
.sign-in-again::backdrop { background: var(--background) }
fieldset[name=code] { display: contents }
