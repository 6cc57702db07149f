@import "stet/look";

/* River blue on warm paper. The controls are roomy, since they're used with one thumb at a door. */
@palette { color: #14607a; gray: warm }

:root {
  --font-size: 16px;
  --font-heading: Charter, "Bitstream Charter", Georgia, serif;
  --radius: 10px;
}

.cards {
  display: grid;
  grid-template-columns: repeat(auto-fill, minmax(min(100%, 20rem), 1fr));
  gap: 0.75rem;
  padding: 0;
  list-style: none;
}
details > .cards { margin-block: 0.5rem 1rem }
.cards > li { position: relative; margin: 0; --gap: 0.5rem; overflow-wrap: anywhere }
.cards > li:hover { border-color: var(--primary) }

/* This link makes its whole card a target. */
.covers { color: inherit; text-decoration: none }
.covers::after { content: ""; position: absolute; inset: 0 }

.spread {
  display: flex;
  flex-wrap: wrap;
  align-items: center;
  justify-content: space-between;
  gap: 0.75rem;
}
.spread > * { margin: 0 }
.picker { display: grid; gap: 0.4rem }
.pair:not([hidden]) { display: grid; grid-template-columns: 1fr 1fr; gap: 0.75rem }
.short-form { max-width: 30rem }
.emblem { width: 2.5rem; height: 2.5rem; color: var(--primary-text) }

/* A house's code, such as S4 or R2, is drawn as a door plate. */
.code {
  flex: none;
  min-width: 2.6rem;
  padding: 0.1rem 0.35rem;
  border: 1px solid var(--border);
  border-radius: 5px;
  background: var(--muted);
  font: 600 0.8rem/1.5 var(--font-sans);
  text-align: center;
}

.house-list {
  display: grid;
  gap: 0;
  align-content: start;
  max-height: 32rem;
  overflow-y: auto;
  padding: 0;
  list-style: none;
}
.house-list > li {
  margin: 0;
  padding: 0.3rem 0;
  border: 0;
  border-bottom: 1px solid var(--border);
  border-radius: 0;
  background: none;
}
.house-row { display: flex; flex: 1; align-items: center; gap: 0.5rem }
.house-row > div { display: grid; flex: 1; overflow-wrap: anywhere }
.house-row small { color: var(--muted-foreground) }

/* Each standing has one color, wherever it's shown. */
.is-completed { --tone: light-dark(#1c7548, #62c992) }
.is-appointment { --tone: light-dark(#a3307c, #f19ad2) }
.is-revisit { --tone: light-dark(#9a5b00, #f0b654) }
.is-unvisited { --tone: light-dark(#14607a, #7cc4de) }
.is-refused { --tone: light-dark(#b3362b, #f58e83) }
.is-unreached { --tone: light-dark(#6d4a9c, #c0a3ec) }
.is-waiting { --tone: var(--muted-foreground) }
.standing { color: var(--tone); background: color-mix(in srgb, var(--tone) 12%, transparent) }

/* A poll's screens */
.poll-nav {
  display: flex;
  gap: 0.25rem;
  padding: 0.25rem;
  border-radius: var(--radius);
  background: var(--muted);
}
.poll-nav a {
  padding: 0.4rem 0.9rem;
  border-radius: 7px;
  color: var(--muted-foreground);
  font-weight: 500;
  text-decoration: none;
  white-space: nowrap;
}
.poll-nav a[aria-current] {
  background: var(--card);
  color: var(--foreground);
  box-shadow: 0 1px 2px #0003;
}

.round-bar > input { flex: 1 1 12rem; width: auto }
.village-clock {
  display: flex;
  flex: 4 1 18rem;
  align-items: center;
  gap: 0.6rem;
  font-size: 1.1rem;
}
.village-clock > svg { width: 1.75rem; height: 1.75rem; color: var(--primary-text) }
.calling-hours { display: block }
.house-card { --gap: 0.4rem; padding: 0.8rem 1rem; border-inline-start: 4px solid var(--tone) }
.house-card > .house-row { flex: none; align-items: start }
.advice { margin-top: auto; color: var(--tone); font-weight: 600 }
.attempts { --gap: 0.3rem }
.attempt {
  display: grid;
  place-items: center;
  width: 1.7rem;
  height: 1.7rem;
  border: 1px dashed var(--input);
  border-radius: 50%;
}
.attempt.used {
  border: 0;
  color: var(--tone);
  background: color-mix(in srgb, var(--tone) 15%, transparent);
}

.headline dd:first-of-type { color: var(--primary-text) }
.efforts {
  display: grid;
  grid-template-columns: auto 1fr auto;
  gap: 0.6rem 0.75rem;
  align-items: center;
  padding: 0;
}
.efforts > li { display: contents }
.efforts progress { width: 100%; min-width: 2rem }
.efforts small { color: var(--muted-foreground); text-align: end }

/* A house's screen */
.doorstep { width: 100%; max-width: 38rem; margin-inline: auto; overflow-wrap: anywhere }
.doorstep > * { margin-block: 0 }
.doorstep > a { text-decoration: none }
.doorstep form { max-width: none }
.doorstep form > button, .doorstep input:not([type=radio], [type=checkbox]) {
  width: 100%;
  min-height: 2.75rem;
}
dialog.confirm { overflow-wrap: anywhere }
.doorplate { --gap: 0.5rem }
.chosen {
  --gap: 0.5rem;
  border: 2px solid var(--primary);
  background: color-mix(in srgb, var(--primary) 5%, var(--card));
}
.eyebrow {
  color: var(--primary-text);
  font-size: 0.8rem;
  font-weight: 600;
  letter-spacing: 0.08em;
  text-transform: uppercase;
}
.resident { font: 700 2.4rem/1.1 var(--font-heading) }
.adults { --gap: 0.35rem; padding: 0 }
.adults > li { max-width: 100%; margin: 0; white-space: normal }
.outcomes { display: grid; gap: 0.5rem; padding: 0; border: 0 }
.outcomes > label {
  width: 100%;
  padding: 0.75rem;
  border: 1px solid var(--border);
  border-radius: var(--radius);
}
.outcomes > label:has(:checked) {
  border-color: var(--primary);
  background: color-mix(in srgb, var(--primary) 8%, transparent);
}
.agreed { align-items: end }
.visits > li { align-items: start; gap: 0.75rem }
.visits > li > svg { margin-top: 0.25rem }
.visits small { white-space: normal }
.note { font-family: var(--font-heading); font-style: italic }

/* Errors and signing in */
.error-page { max-width: 36rem; margin-inline: auto; padding: 12vh 1rem }
.sign-in { width: 100%; max-width: 24rem; margin-inline: auto }
.signed-out { visibility: hidden }
.sign-in-again { width: 26rem; border: 0; background: none; box-shadow: none }
.sign-in-again[open] { display: grid; gap: 1rem }
.sign-in-again > .row { order: -1 }
.sign-in-again::backdrop { background: var(--background) }
fieldset[name=code] { display: contents }
