@import "stet/look";

/* Harbor blue, with the yellow of a safety vest for whoever's turn it is. */
@palette { color: #14507d; gray: cool }

:root { --radius: 0.5rem; --vest: #ffd21f; --on-vest: #1c1a0e }

.own-name { max-width: 9rem; overflow: hidden; text-overflow: ellipsis; white-space: nowrap }
.short-form { max-width: 30rem }
.field-pair { display: grid; grid-template-columns: 1fr 1fr; gap: 1rem }
.apart { margin-inline-end: auto }

.tickets { display: inline-flex; flex-wrap: wrap; gap: 0.25rem }
.ticket-fields { display: grid; gap: 0.25rem }
.ticket-fields > div { display: flex; justify-content: space-between; align-items: center; gap: 1rem; min-height: 2.5rem }

.hours-form { display: flex; flex-flow: row wrap; justify-content: end; align-items: center; gap: 0.5rem }
.hours-form input { width: 5.5rem; text-align: end; font-variant-numeric: tabular-nums }

.open-call { display: flex; flex-flow: row wrap; align-items: end; gap: 1rem 1.5rem }
.open-call hgroup { flex: 1 1 16rem; align-self: center }

.section-title { display: flex; justify-content: space-between; align-items: center; min-height: 2.25rem }

.gangs { display: grid; grid-template-columns: repeat(auto-fill, minmax(min(15rem, 100%), 1fr)); gap: 0.75rem; margin: 0; padding: 0; list-style: none }
.gang { display: flex; flex-direction: column; gap: 0.375rem; padding: 0.875rem 1rem; border: 1px solid var(--border); border-radius: var(--radius); background: var(--card); overflow-wrap: anywhere }
.gang.full { background: var(--muted) }
.gang-heading { display: flex; flex-wrap: wrap; justify-content: space-between; align-items: center; gap: 0.25rem 0.5rem }
.gang-buttons { display: flex; margin: auto -0.625rem -0.375rem }
.offered .gang { border-color: var(--primary) }
.offered button { margin-top: auto }
.reason { display: flex; gap: 0.5em; font-size: 0.875em }
.reason svg { flex: none; margin-top: 0.2em; color: var(--muted-foreground) }
.takers { font-size: 0.875em }
.slots { display: flex; justify-content: space-between; align-items: center; gap: 0.75rem; margin-block: 0.25rem }
.slots span { display: flex; flex-wrap: wrap; gap: 3px }
.slots b { font-size: 0.875em; font-weight: 500; white-space: nowrap }
.slots i { width: 1.375em; height: 0.8em; border: 1.5px solid var(--input); border-radius: 2px }
.slots i.taken { border-color: var(--primary); background: repeating-linear-gradient(90deg, var(--primary) 0 3px, color-mix(in srgb, var(--primary) 70%, white) 3px 4px) }

.call-columns { display: grid; gap: 2rem; align-items: start }
@media (min-width: 56rem) { .call-columns { grid-template-columns: minmax(0, 1fr) 23rem } }

.banner { display: flex; flex-wrap: wrap; align-items: center; gap: 0.75rem 1.5rem; padding: 1.25rem 1.5rem; border: 1px solid var(--border); border-inline-start: 6px solid var(--primary); border-radius: var(--radius); background: var(--card); overflow-wrap: anywhere }
.banner hgroup { flex: 100 1 16rem }
.banner h2 { font-size: 1.5rem }
.banner.placed { border-inline-start-color: var(--success) }
.banner.up { --foreground: var(--on-vest); --muted-foreground: var(--on-vest); --border: #0003; border-color: var(--on-vest); background: var(--vest); color: var(--on-vest); color-scheme: light }
.banner .large { flex-grow: 1 }
.large { min-height: 3rem; padding-inline: 2rem; font-size: 1.0625rem }
.card-summary { display: flex; flex: 1 1 100%; flex-wrap: wrap; gap: 0.25rem 0.75rem; padding-top: 0.75rem; border-top: 1px solid var(--border); color: var(--muted-foreground); font-size: 0.875rem }

.places { margin: 0; padding: 0; list-style: none; border: 1px solid var(--border); border-radius: var(--radius); background: var(--card); overflow: hidden }
.places:not(:has(li)) { display: none }
.places li { display: flex; align-items: center; gap: 0.75rem; margin: 0; padding: 0.5rem 0.75rem }
.places li + li { border-top: 1px solid var(--border) }
.places .own { background: color-mix(in srgb, var(--primary) 10%, transparent) }
.places .up { background: color-mix(in srgb, var(--vest) 22%, transparent) }
.places .badge { max-width: 45%; white-space: normal }
.position { display: grid; flex: none; place-items: center; width: 2em; height: 2em; border-radius: 50%; background: var(--muted); font-size: 0.875em; font-weight: 600 }
.up .position { background: var(--vest); color: var(--on-vest) }
.who { display: grid; flex: 1; min-width: 0; overflow-wrap: anywhere }
.who small { color: var(--muted-foreground) }

.sign-in { width: 100%; max-width: 24rem; margin-inline: auto }
.signed-out { visibility: hidden }
.sign-in-again { width: 26rem; border: 0; background: none; box-shadow: none }
.sign-in-again[open] { display: grid; gap: 1rem }
.sign-in-again > .row { order: -1 }
.sign-in-again::backdrop { background: var(--background) }
fieldset[name=code] { display: contents }
