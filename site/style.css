@import "stet/look";

/* Saddle leather. The build works out the page's other colors from this one. */
@palette { color: #a8431c; gray: warm }

:root {
  --font-heading: Rockwell, "Roboto Slab", "Bookman Old Style", Georgia, serif;
  --background: light-dark(#fdf9f1, #191512);
}

.slim { max-width: 28rem }

.sign-in { width: 100%; max-width: 24rem; margin-inline: auto }
.signed-out { visibility: hidden }
.sign-in-again { width: 26rem; border: 0; background: none; box-shadow: none }
.sign-in-again[open] { display: grid; gap: 1rem }
.sign-in-again > .row { order: -1 }
.sign-in-again::backdrop { background: var(--background) }
fieldset[name=code] { display: contents }
