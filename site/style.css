@import "stet/look";
@import "./styles/map.css";
@import "./styles/race.css";

/* Saddle leather. The build works out the page's other colors from this one. */
@palette { color: #a8431c; gray: warm }

:root {
  --font-heading: Rockwell, "Roboto Slab", "Bookman Old Style", Georgia, serif;
}

@media (prefers-color-scheme: light) { :root { --background: #fdf9f1 } }

/* People write the titles, names and boasts, which needn't have a space to break at. */
h1, h2, h3, p { overflow-wrap: anywhere }
.race-cards .badge, .result button { height: auto; white-space: normal }

.slim { max-width: 28rem }

/* A map, with a panel beside it. */
.board {
  display: grid;
  grid-template-columns: minmax(0, 1fr) 22rem;
  gap: 1.5rem;
  align-items: start;
  max-width: none;
}

.board h2 { font-size: 1.125rem }

@media (width < 60rem) {
  .board { grid-template-columns: minmax(0, 1fr) }
  .board > .lead { order: -1 }
}

.race-cards {
  display: grid;
  grid-template-columns: repeat(auto-fill, minmax(17rem, 1fr));
  gap: 1rem;
  padding: 0;
}

.race-cards li {
  position: relative;
  display: grid;
  gap: 0.5rem;
  justify-items: start;
  align-content: start;
  margin: 0;
  overflow-wrap: anywhere;
}

.race-cards li:hover, .race-cards .urgent { border-color: var(--primary) }
.race-cards h3 { font-size: 1.125rem }
.race-cards a { color: inherit; text-decoration: none }
.race-cards a::after { content: ""; position: absolute; inset: 0 }
.race-cards li > * { margin: 0 }

.progress {
  position: relative;
  justify-self: stretch;
  height: 22px;
  border-radius: 1rem;
  border-inline: 0.6rem solid transparent;
  background: var(--ground);
}

.progress .dot { position: absolute; translate: -50%; box-shadow: 0 0 0 1px #fff }
.dot { flex: none; width: 0.75rem; height: 0.75rem; border-radius: 50%; background: var(--rider) }
.entered { display: flex; flex-wrap: wrap; gap: 0.1rem 0.9rem }
.entered span { display: flex; align-items: center; gap: 0.3rem }
.empty .map { width: min(36rem, 80vw); max-width: none; height: auto; margin-block-end: 1rem }
.entrants li { align-items: center; gap: 0.5rem }
.code-form input { width: 10.5rem }
.invitation-code { font-size: 1.25rem; font-weight: 700; letter-spacing: 0.06em }

.trail-tools input { flex: 1; min-width: 3rem }
.trail-tools output { min-width: 5rem; font-weight: 600 }
.post-settings {
  display: grid;
  grid-template-columns: repeat(auto-fill, minmax(14rem, 1fr));
  gap: 0.5rem;
  padding: 0;

  li {
    display: flex;
    align-items: center;
    gap: 0.25rem;
    margin: 0;
    padding: 0.5rem 0.75rem;
    border: 1px solid var(--border);
    border-radius: var(--radius);
    background: var(--card);
  }

  div { display: grid; flex: 1 }
}

.welcome { align-items: center }
.welcome h1 { font-size: clamp(2rem, 5vw, 3.25rem) }
.welcome hgroup p { font-size: 1.125rem }

.rules {
  display: grid;
  grid-template-columns: repeat(auto-fill, minmax(19rem, 1fr));
  gap: 1rem;
  padding: 0;
}

.rules li {
  display: grid;
  grid-template-columns: auto 1fr;
  gap: 0.4rem 0.75rem;
  align-content: start;
  margin: 0;
  padding: 1.25rem;
  border: 1px solid var(--border);
  border-radius: var(--radius);
  background: var(--card);
}

.rules svg { width: 1.5rem; height: 1.5rem; color: var(--primary-text) }
.rules h3 { margin: 0; font-size: 1rem }
.rules p { grid-column: 2; margin: 0 }

.sign-in { width: 100%; max-width: 24rem; margin-inline: auto }
.signed-out { visibility: hidden }
.sign-in-again { width: 26rem; border: 0; background: none; box-shadow: none }
.sign-in-again[open] { display: grid; gap: 1rem }
.sign-in-again > .row { order: -1 }
.sign-in-again::backdrop { background: var(--background) }
fieldset[name=code] { display: contents }
