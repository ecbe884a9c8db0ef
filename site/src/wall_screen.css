/* Sizes follow the screen's width, so that the board can be read from the back of the hall. */
.wall {
  display: grid;
  grid-template: auto minmax(0, 1fr) / 2fr 5fr;
  gap: 1.25em 1.5em;
  align-items: start;
  height: 100dvh;
  padding: 1.5em 1.5em 0;
  overflow: hidden;
  background: var(--background);
  color: var(--foreground);
  font-size: max(1rem, 1.35vw);
}

header { grid-column: 1 / -1; display: flex; flex-wrap: wrap; align-items: center; gap: 0.5em 1.5em }
header a { display: flex; align-items: center; gap: 0.4em; color: var(--vest); font-weight: 700; text-decoration: none }
h1 { flex: 1; margin: 0; font-size: 1.5em }
.tally { margin: 0; font-size: 1.5em; font-weight: 700 }
.quiet { grid-column: 1 / -1; place-self: center; font-size: 3em; color: var(--muted-foreground) }

.now { display: grid; padding: 1em 1.25em; border-radius: var(--radius); background: var(--vest); color: var(--on-vest) }
.now strong { font-size: 2.25em; line-height: 1.1; overflow-wrap: anywhere }
.calling small { font-size: 1em }
.calling ol { margin: 0.75em 0; padding: 0 }
.calling li { display: flex; justify-content: space-between; gap: 1em; margin: 0; padding: 0.45em 0.25em; border-bottom: 1px solid var(--border); font-size: 1.1em }
.calling li small { color: var(--muted-foreground); white-space: nowrap }

.jobs { position: relative; align-self: stretch; min-height: 0 }
.gangs { grid-auto-rows: max-content; height: 100%; overflow: hidden }
.gangs :global(.badge) { font-size: 0.8em }

/* A large gang's boxes can be taller than the screen, so its count stays up by its name. */
.gangs :global(.slots) { align-items: start }
.gangs :global(.slots span) { margin-top: 0.175em }

/* This is in the gap above the jobs, so that it can't change how many of them fit. */
.more { position: absolute; bottom: 100%; margin: 0; color: var(--vest); line-height: 1.25; white-space: nowrap }

@media (max-width: 48rem) {
  .wall { grid-template: auto minmax(6em, auto) minmax(40%, 1fr) / 1fr; row-gap: 1.75em }
  .calling { align-self: stretch; overflow: hidden }
}
