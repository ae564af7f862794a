@import "stet/look";

/* The colours are those of a tower dial: blue enamel, with gilt numerals. */
@palette { color: #24467f; gray: warm }

:root {
  --enamel: #172f5a;
  --gilt: #dfb45a;
  --gain: light-dark(#b8791a, #e5b254);
  --loss: light-dark(#3565b0, #7fa9ee);
  --disguised: light-dark(#8a2f7c, #f0a8e2);
  --font-size: 15px;
  --font-heading: "Iowan Old Style", "Palatino Linotype", Palatino, Georgia, "Liberation Serif", serif;
}

h1 { font-size: 2rem }
h2 { font-family: var(--font-heading); font-size: 1.4rem }
main section { border-block-start-color: var(--gilt) }
main.narrow { width: 100%; max-width: 44rem; margin-inline: auto; padding-inline: 1rem }
main.narrow > :is(form, .alert) { max-width: none }
.shell > header { border-block-end: 2px solid var(--gilt) }
.brand { font-family: var(--font-heading); font-size: 1.1rem }
.disguised { color: var(--disguised) }
.badge.disguised { background: color-mix(in srgb, var(--disguised) 12%, transparent) }

/* Fields go side by side where there's room. */
.pairs { display: grid; grid-template-columns: repeat(auto-fit, minmax(min(18rem, 100%), 1fr)); gap: 1rem }

/* On a phone, where a reading is a card, its notes get a line of their own. */
.log td.wrap { flex-basis: 100%; grid-column: 1 / -1; order: 1 }

/* Text that someone has typed keeps its line breaks. */
.written { white-space: pre-line; overflow-wrap: anywhere }

.welcome { --dial-size: 9rem; display: grid; gap: .75rem; justify-items: center; padding-block: 2rem 1rem; text-align: center }
.welcome > * { margin: 0 }
.sign-in { width: 100%; max-width: 24rem; margin-inline: auto }
.signed-out { visibility: hidden }
.sign-in-again { width: 26rem; border: 0; background: none; box-shadow: none }
.sign-in-again[open] { display: grid; gap: 1rem }
.sign-in-again > .row { order: -1 }
.sign-in-again::backdrop { background: var(--background) }
fieldset[name=code] { display: contents }
