/* Sizes follow the screen's width, so that the board can be read from the back of the hall. */
.wall {
  display: grid;
  grid-template: auto 1fr / 2fr 5fr;
  gap: 1.25em 1.5em;
  align-items: start;
  min-height: 100dvh;
  padding: 1.5em;
  background: var(--background);
  color: var(--foreground);
  font-size: max(1rem, 1.35vw);
}

header { grid-column: 1 / -1; display: flex; flex-wrap: wrap; align-items: center; gap: 0.5em 1.5em }
header a { display: flex; align-items: center; gap: 0.4em; color: var(--vest); font-weight: 700; text-decoration: none }
h1 { flex: 1; margin: 0; font-size: 1.5em }
.tally { margin: 0; font-size: 1.5em; font-weight: 700 }
.quiet { grid-column: 1 / -1; place-self: center; font-size: 3em; color: var(--muted-foreground) }

.now { display: grid; padding: 1em 1.25em; border-radius: var(--radius); background: var(--vest); color: var(--on-vest) }
.now strong { font-size: 2.25em; line-height: 1.1; overflow-wrap: anywhere }
.calling small { font-size: 1em }
.calling ol { margin: 0.75em 0; padding: 0 }
.calling li { display: flex; justify-content: space-between; gap: 1em; margin: 0; padding: 0.45em 0.25em; border-bottom: 1px solid var(--border); font-size: 1.1em }
.calling li small { color: var(--muted-foreground); white-space: nowrap }
.gangs :global(.badge) { font-size: 0.8em }

@media (max-width: 48rem) {
  .wall { grid-template: none / 1fr; align-content: start }
}
