.riverbank {
  display: grid;
  grid-template-columns: repeat(auto-fit, minmax(3.4rem, 1fr));
  gap: 1.5rem 0;
  padding: 0;
  list-style: none;
}
.riverbank > li {
  display: grid;
  align-content: start;
  justify-items: center;
  gap: 0.35rem;
  margin: 0;
}

/* Each house has its own stretch of the river, and they join up side by side. */
.water {
  justify-self: stretch;
  height: 1.5rem;
  border-block: 3px solid light-dark(#d9c9a3, #4c4430);
  background:
    radial-gradient(circle at 50% -20%, transparent 48%, #fff7 50% 54%, transparent 56%) 0 0 / 1.2rem 100% round,
    light-dark(#a9d6e5, #1d4a5c);
}

.hut {
  display: grid;
  justify-items: center;
  color: var(--muted-foreground);
  font-size: 0.75rem;
  font-weight: 600;
  text-decoration: none;
}
.hut:hover { color: var(--foreground) }

.roof {
  display: grid;
  place-items: end center;
  width: 2.3em;
  height: 2.2em;
  padding-bottom: 0.25em;
  background: var(--tone);
  color: var(--background);
  font-size: 1.1rem;
  clip-path: polygon(50% 0, 100% 45%, 87% 45%, 87% 100%, 13% 100%, 13% 45%, 0 45%);
  print-color-adjust: exact;
}
.roof.is-unvisited { background: color-mix(in srgb, var(--tone) 28%, var(--background)) }

.legend { --gap: 0.5rem 1.25rem; padding: 0; font-size: 0.875rem }
.legend > li { display: flex; align-items: center; gap: 0.4rem; margin: 0 }
.legend .roof { font-size: 0.6rem }
