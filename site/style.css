@import "stet/look";

/* River blue on warm paper. The controls are roomy, since they're used with one thumb at a door. */
@palette { color: #14607a; gray: warm }

:root {
  --font-size: 16px;
  --font-heading: Charter, "Bitstream Charter", Georgia, serif;
  --radius: 10px;
}

.cards {
  display: grid;
  grid-template-columns: repeat(auto-fill, minmax(min(100%, 20rem), 1fr));
  gap: 0.75rem;
  padding: 0;
  list-style: none;
}
.cards > li { position: relative; margin: 0; --gap: 0.5rem; overflow-wrap: anywhere }
.cards > li:hover { border-color: var(--primary) }

/* This link makes its whole card a target. */
.covers { color: inherit; text-decoration: none }
.covers::after { content: ""; position: absolute; inset: 0 }

.short-form { max-width: 30rem }
.emblem { width: 2.5rem; height: 2.5rem; color: var(--primary-text) }

.sign-in { width: 100%; max-width: 24rem; margin-inline: auto }
.signed-out { visibility: hidden }
.sign-in-again { width: 26rem; border: 0; background: none; box-shadow: none }
.sign-in-again[open] { display: grid; gap: 1rem }
.sign-in-again > .row { order: -1 }
.sign-in-again::backdrop { background: var(--background) }
fieldset[name=code] { display: contents }
