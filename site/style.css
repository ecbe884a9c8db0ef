@import "stet/look";

/* Harbor blue, with the yellow of a safety vest for whoever's turn it is. */
@palette { color: #14507d; gray: cool }

:root { --radius: 0.5rem; --vest: #ffd21f; --on-vest: #1c1a0e }

.own-name { max-width: 9rem; overflow: hidden; text-overflow: ellipsis; white-space: nowrap }
.short-form { max-width: 30rem }
.field-pair { display: grid; grid-template-columns: 1fr 1fr; gap: 1rem }
.apart { margin-inline-end: auto }

.tickets { display: inline-flex; flex-wrap: wrap; gap: 0.25rem }
.ticket-fields { display: grid; gap: 0.25rem }
.ticket-fields > div { display: flex; justify-content: space-between; align-items: center; gap: 1rem; min-height: 2.5rem }

.hours-form { display: flex; flex-flow: row wrap; justify-content: end; align-items: center; gap: 0.5rem }
.hours-form input { width: 5.5rem; text-align: end; font-variant-numeric: tabular-nums }

.sign-in { width: 100%; max-width: 24rem; margin-inline: auto }
.signed-out { visibility: hidden }
.sign-in-again { width: 26rem; border: 0; background: none; box-shadow: none }
.sign-in-again[open] { display: grid; gap: 1rem }
.sign-in-again > .row { order: -1 }
.sign-in-again::backdrop { background: var(--background) }
fieldset[name=code] { display: contents }
