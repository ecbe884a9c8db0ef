@import "stet/look";

/* Harbor blue, with the yellow of a safety vest for whoever is up. */
@palette { color: #14507d; gray: cool }

/* The text is large, since members read it on a phone in a crowded hall. */
:root { --font-size: 1rem; --radius: 0.5rem; --vest: #ffd21f; --on-vest: #1c1a0e }

/* The frame */
.shell > header { border-bottom: 3px solid var(--vest) }
.own-name { display: flex; align-items: center; gap: 0.5rem; color: inherit; text-decoration: none }
.own-name .wide-only { max-width: 14rem; overflow: hidden; text-overflow: ellipsis; white-space: nowrap }
.alert { max-width: none }
.brand { white-space: nowrap }

/* A tablet has the nav in its top bar, with no room to spare. */
@media (48rem <= width < 70rem) {
  .own-name .wide-only, .shell > header nav svg { display: none }
  .shell > header nav a { padding-inline: 0.375rem }
}

/* Forms */
.short-form { max-width: 30rem }
.field-pair { display: grid; grid-template-columns: 1fr 1fr; gap: 1rem }
.apart { margin-inline-end: auto }
.large { min-height: 3rem; padding-inline: 2rem; font-size: 1.0625rem }
.form-bar { display: flex; flex-flow: row wrap; align-items: end; gap: 1rem; max-width: none; margin-bottom: 1.5rem }
.form-bar > button { align-self: end }
.form-bar hgroup { flex: 1 1 16rem; align-self: center }
.form-bar > label:has([type=checkbox]) { padding-bottom: 0.375rem }

/* Cards on the roster */
.tickets { display: inline-flex; flex-wrap: wrap; gap: 0.25rem }
.ticket-fields { display: grid; gap: 0.25rem }
.ticket-fields > div {
  display: flex;
  justify-content: space-between;
  align-items: center;
  gap: 1rem;
  min-height: 2.5rem;
}
.hours-form { display: flex; flex-flow: row wrap; justify-content: end; align-items: center; gap: 0.5rem }
.hours-form input { width: 5.5rem; text-align: end; font-variant-numeric: tabular-nums }

/* A call */
.stats { grid-template-columns: repeat(3, minmax(0, 1fr)); column-gap: 1rem }
.stats dd { font-size: clamp(1.25rem, 5vw, 2rem); white-space: nowrap }
.call-columns { display: grid; gap: 2rem; align-items: start; margin-top: 1.5rem }
.call-columns > .stack { --gap: 0.75rem; min-width: 0 }
.call-columns h2 { margin: 0 }
.call-columns > .stack > h2 { margin-top: 1rem }
.section-title { display: flex; justify-content: space-between; align-items: center; gap: 1rem; min-height: 2.5rem }

@media (min-width: 56rem) {
  .call-columns { grid-template-columns: minmax(0, 1fr) 24rem }
}

/* The banner that says where things stand */
.banner {
  display: flex;
  flex-wrap: wrap;
  align-items: center;
  gap: 0.75rem 1.5rem;
  padding: 1rem 1.25rem;
  border: 1px solid var(--border);
  border-inline-start: 6px solid var(--primary);
  border-radius: var(--radius);
  background: var(--card);
  overflow-wrap: anywhere;
}
.own-status { scroll-margin-top: 6rem }
.banner hgroup { flex: 100 1 16rem }
.banner h2 { font-size: 1.5rem }
.banner .large { flex-grow: 1 }
.banner.placed { border-inline-start-color: var(--success) }
.banner.up {
  --foreground: var(--on-vest);
  --muted-foreground: var(--on-vest);
  --border: #0003;
  padding-inline-start: 2.25rem;
  border: 0;
  background:
    repeating-linear-gradient(135deg, var(--on-vest) 0 8px, transparent 8px 16px) left / 1rem 100% no-repeat,
    var(--vest);
  color: var(--on-vest);
  color-scheme: light;
}
.banner.up button { min-height: 2.5rem; padding-inline: 1.25rem; background: var(--on-vest); color: white }
.card-summary {
  display: flex;
  flex: 1 1 100%;
  flex-wrap: wrap;
  gap: 0.25rem 0.75rem;
  max-width: none;
  margin: 0;
  padding-top: 0.75rem;
  border-top: 1px solid var(--border);
  color: var(--muted-foreground);
  font-size: 0.875rem;
}

/* Jobs. Their sizes are in ems, so that the wall board can enlarge them. */
.gangs {
  display: grid;
  grid-template-columns: repeat(auto-fill, minmax(min(16em, 100%), 1fr));
  gap: 0.75em;
  margin: 0;
  padding: 0;
  list-style: none;
}
.gang {
  display: flex;
  flex-direction: column;
  gap: 0.375em;
  margin: 0;
  padding: 0.875em 1em;
  border: 1px solid var(--border);
  border-radius: var(--radius);
  background: var(--card);
  overflow-wrap: anywhere;
}
.gang :is(h3, p) { margin: 0 }
.gang h3 { font-size: 1.125em }
.gang.full { background: var(--muted) }
.gang-heading { display: flex; flex-wrap: wrap; justify-content: space-between; align-items: center; gap: 0.25em 0.5em }
.gang-buttons { display: flex; margin: auto -0.625em -0.375em }
.offered .gang { border-color: var(--primary) }
.offered button { margin-top: auto }
.takers, .reason { font-size: 0.9em }
.reason { display: flex; gap: 0.5em }
.reason svg { flex: none; margin-top: 0.2em; color: var(--muted-foreground) }

/* Each job is a shipping container, which is painted once someone takes it. */
.slots { display: flex; justify-content: space-between; align-items: center; gap: 0.75em; margin-block: 0.25em }
.slots span { display: flex; flex-wrap: wrap; gap: 0.2em }
.slots b { font-size: 0.9em; font-weight: 500; white-space: nowrap }
.slots i { width: 1.9em; height: 1em; border: 1.5px dashed var(--input); border-radius: 2px }
.slots i.taken {
  border: 1.5px solid var(--primary);
  background: repeating-linear-gradient(90deg, transparent 0 0.2em, #fff5 0.2em 0.3em) var(--primary);
  print-color-adjust: exact;
}

/* The line */
.places {
  margin: 0;
  padding: 0;
  overflow: hidden;
  border: 1px solid var(--border);
  border-radius: var(--radius);
  background: var(--card);
  list-style: none;
}
.places:not(:has(li)) { display: none }
.places li { display: flex; align-items: center; gap: 0.75rem; margin: 0; padding: 0.5rem 0.75rem }
.places li + li { border-top: 1px solid var(--border) }
.places .own { background: color-mix(in srgb, var(--primary) 10%, transparent) }
.places .up { background: color-mix(in srgb, var(--vest) 22%, transparent) }
.places .badge { max-width: 45%; white-space: normal }
.position {
  display: grid;
  flex: none;
  place-items: center;
  width: 2em;
  height: 2em;
  border-radius: 50%;
  background: var(--muted);
  font-size: 0.875em;
  font-weight: 600;
}
.up .position { background: var(--vest); color: var(--on-vest) }
.who { display: grid; flex: 1; min-width: 0; overflow-wrap: anywhere }
.who small { color: var(--muted-foreground) }
.line form input { width: 100% }

/* Credits */
.places li:has(.correction) { flex-wrap: wrap; row-gap: 0.375rem }
.correction {
  display: grid;
  flex: 1 1 100%;
  margin: 0;
  padding-inline-start: 0.625rem;
  border-inline-start: 3px solid var(--border);
  font-size: 0.875rem;
  overflow-wrap: anywhere;
}
.correction small { color: var(--muted-foreground) }
.statement { max-width: 40rem }
.statement :is(h2, p, dl) { margin-block: 0 }
.credit { display: grid; flex: none; justify-items: end }

/* Signing in */
.sign-in { width: 100%; max-width: 24rem; margin-inline: auto; border-top: 6px solid var(--vest) }
.sign-in h1 { display: flex; align-items: center; gap: 0.5rem }
.signed-out { visibility: hidden }
.sign-in-again { width: 26rem; border: 0; background: none; box-shadow: none }
.sign-in-again[open] { display: grid; gap: 1rem }
.sign-in-again > .row { order: -1 }
.sign-in-again::backdrop { background: var(--background) }
fieldset[name=code] { display: contents }
