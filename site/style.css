@import "stet/look";

@palette { color: #6b4fd8; gray: warm }

:root {
  --radius: 0.7rem;
  --font-size: 0.9375rem;
  --font-heading: ui-rounded, "Nunito", "Varela Round", var(--font-sans);
}

.welcome .brand svg { color: var(--primary-text) }
.cards { display: grid; gap: 1rem; grid-template-columns: repeat(auto-fill, minmax(min(20rem, 100%), 1fr)) }
.empty { border: 1.5px dashed var(--border); border-radius: calc(var(--radius) * 1.5) }
h1, h2, h3 { overflow-wrap: anywhere }

/* Signing in */
.sign-in { width: 100%; max-width: 24rem; margin-inline: auto }
.signed-out { visibility: hidden }
.sign-in-again { width: 26rem; border: 0; background: none; box-shadow: none }
.sign-in-again[open] { display: grid; gap: 1rem }
.sign-in-again > .row { order: -1 }
.sign-in-again::backdrop { background: var(--background) }
fieldset[name=code] { display: contents }
.dead-end { max-width: 36rem; margin-inline: auto; padding: 3rem 1rem }
.password-form { max-width: 26rem }

.welcome {
  display: grid;
  grid-template-columns: repeat(auto-fit, minmax(min(22rem, 100%), 1fr));
  place-content: center;
  align-items: center;
  gap: 2rem 4rem;
  max-width: 62rem;
  min-height: 100dvh;
  margin-inline: auto;
  padding: 2rem 1.25rem;
}
.welcome h1 { font-size: clamp(2rem, 5vw, 3rem); line-height: 1.1 }
.welcome ol { display: grid; gap: 0.5rem; font-size: 1.1rem; color: var(--muted-foreground) }
.welcome .brand { display: flex; align-items: center; gap: 0.5rem; font-size: 1.2rem; font-weight: 700 }
.parade { --size: 3.25rem; display: flex; gap: 0.25rem; padding-block: 0.5rem }
.parade > :nth-child(even) { translate: 0 0.5rem }

/* Children */
.animal {
  display: inline-grid;
  place-items: center;
  flex: none;
  width: var(--size, 2.25rem);
  height: var(--size, 2.25rem);
  border-radius: 50%;
  background: oklch(0.76 0.15 var(--hue) / 0.32);
  font-size: calc(var(--size, 2.25rem) * 0.56);
  line-height: 1;
}

.animal-picker { --size: 2.75rem; display: grid; grid-template-columns: repeat(6, max-content); gap: 0.5rem }
.animal-picker label { position: relative; display: block; cursor: pointer }
.animal-picker input { position: absolute; inset: 0; width: 100%; height: 100%; margin: 0; opacity: 0; cursor: inherit }
.animal-picker :checked + .animal { box-shadow: 0 0 0 2px var(--card), 0 0 0 4px var(--primary) }
.animal-picker :focus-visible + .animal { outline: 2px solid var(--ring); outline-offset: 5px }

/* People */
.person-actions { --gap: 0.25rem; flex-wrap: nowrap; justify-content: end }

/* Approvals */
.child-label { display: flex; align-items: center; gap: 0.65rem; min-width: 0; padding-block: 0.2rem; line-height: 1.3 }
.child-label > div { display: grid; min-width: 0; overflow-wrap: anywhere }
.child-label small { color: var(--muted-foreground); font-weight: 400 }
.child-tabs { --size: 1.75rem }
.approval { display: flex; align-items: center; gap: 0.6rem }
.approval .success { font-weight: 600 }
@media (max-width: 40rem) { .approval { flex-direction: column; align-items: start; gap: 0.2rem } }

.switch {
  flex: none;
  width: 2.6rem;
  height: 1.5rem;
  min-height: 0;
  padding: 0.2rem;
  border-radius: 1rem;
  background: color-mix(in oklab, var(--muted-foreground) 60%, var(--background));
}
.switch::before {
  content: "";
  display: block;
  width: 1.1rem;
  height: 1.1rem;
  border-radius: 50%;
  background: white;
  transition: margin 0.15s;
}
.switch[aria-checked=true] { background: var(--primary) }
.switch[aria-checked=true]::before { margin-inline-start: 1.1rem }

/* Rooms */
.for-play { --activity: 155 }
.for-build { --activity: 50 }
.for-chat { --activity: 245 }
.activity-tile, .chip-of {
  background: oklch(0.72 0.16 var(--activity) / 0.2);
  color: color-mix(in oklab, oklch(0.6 0.17 var(--activity)) 62%, var(--foreground));
}
.activity-tile { display: grid; place-items: center; flex: none; width: var(--size, 2.75rem); aspect-ratio: 1; border-radius: 28% }
.activity-tile svg { width: 55%; height: 55% }
.chip-of { display: inline-flex; align-items: center; gap: 0.3rem; padding: 0.1rem 0.6rem; border-radius: 1rem; font-size: 0.875rem; font-weight: 600 }
.chip-of:not(.planned) { background: none; box-shadow: inset 0 0 0 1px oklch(0.72 0.16 var(--activity) / 0.55) }
.chip-of.on-hold { background: var(--muted); color: var(--muted-foreground); text-decoration: line-through }
.activities { --gap: 0.4rem }
.filters [aria-pressed=true] { background: var(--foreground); color: var(--background) }

.room-heading { display: flex; align-items: center; gap: 0.8rem; min-width: 0 }
.room-heading :is(h1, h2, p) { margin: 0 }
.room-card { position: relative; display: flex; flex-direction: column; gap: 0.9rem }
.room-card > * { margin: 0 }
.room-card:hover { border-color: var(--primary) }
.room-card.is-paused { border-color: var(--warning) }
.room-card h2 a { color: inherit; text-decoration: none }
.room-card .when { font-size: 0.875rem }
/* The whole card is the link, apart from its buttons. */
.room-card h2 a::after { content: ""; position: absolute; inset: 0 }
.room-card button { position: relative }
.room-card .prospects { padding-top: 0.9rem; border-top: 1px solid var(--border) }

.seats { --size: 1.75rem; display: flex; flex-wrap: wrap; gap: 0.15rem }
.free-seat { width: var(--size); height: var(--size); border: 1.5px dashed color-mix(in oklab, var(--muted-foreground) 45%, transparent); border-radius: 50% }

.prospects { --size: 1.75rem; display: grid; gap: 0.6rem; margin: 0; padding: 0; list-style: none }
.prospect { display: flex; flex-wrap: wrap; align-items: center; justify-content: end; gap: 0.4rem 0.6rem; margin: 0 }
.prospect > p { flex: 1 1 8rem; margin: 0; overflow-wrap: anywhere; font-size: 0.875rem; line-height: 1.35; color: var(--muted-foreground) }
.prospect.is-inside > p { color: var(--foreground); font-weight: 600 }
.prospect.is-waiting > p { flex-basis: calc(100% - 3rem); color: var(--foreground) }
.prospect button { flex: none }
.give-up { overflow-wrap: anywhere }
@media (max-width: 40rem) { .give-up footer { flex-direction: column-reverse; align-items: stretch } }

/* One room */
.room-heading.large { flex: 1 1 20rem; --size: 3.75rem; gap: 1rem }
.room-columns { display: grid; gap: 1rem; align-items: start; grid-template-columns: repeat(auto-fit, minmax(min(24rem, 100%), 1fr)) }
.typed { max-width: 44rem; white-space: pre-line; overflow-wrap: anywhere }
.pause { display: flex; gap: 0.75rem }
.pause > svg { flex: none; margin-top: 0.2rem }
.pause p { margin: 0 }
.room-family .prospects { --size: 2.25rem }
.room-family .prospect > p { font-size: inherit }
.roster { display: grid; gap: 0.4rem; margin: 0; padding: 0; list-style: none }
.roster li { display: flex; align-items: center; justify-content: space-between; gap: 0.5rem; margin: 0 }
.roster button { flex: none }

/* The ring of pairs */
.circle [role=tab] svg { margin-inline-start: 0 }
.circle .agreed { --line: var(--success) }
.circle .missing { --line: var(--destructive) }
.circle .private { --line: var(--muted-foreground) }
.ring { --size: 3rem; position: relative; width: 100%; max-width: 24rem; aspect-ratio: 1; margin-inline: auto }
.ring > svg { width: 100%; height: 100% }
.ring circle { fill: var(--muted); opacity: 0.45 }
.ring line { stroke: var(--line); stroke-width: 0.55; stroke-linecap: round }
/* In a full ring, the one line that matters would be lost among the rest. */
.ring:has(.missing) line.agreed { opacity: 0.35 }
.ring line.missing { stroke-width: 1; stroke-dasharray: 2.5 2.5 }
.ring line.private { stroke-width: 0.5; stroke-dasharray: 0.1 1.5 }
.spot { position: absolute; display: grid; translate: -50% -50%; border-radius: 50%; background: var(--card); box-shadow: 0 0 0 3px var(--card) }
.spot b {
  position: absolute;
  top: 92%;
  left: 50%;
  translate: -50%;
  max-width: 5rem;
  padding-inline: 0.4rem;
  overflow: hidden;
  border-radius: 1rem;
  background: var(--card);
  font-size: 0.8rem;
  text-overflow: ellipsis;
  white-space: nowrap;
}
.legend { display: flex; flex-wrap: wrap; justify-content: center; gap: 0.25rem 1rem; margin: 0; padding: 0; list-style: none }
.legend li { display: flex; align-items: center; gap: 0.4rem; margin: 0; font-size: 0.8rem; color: var(--muted-foreground) }
.legend li::before { content: ""; width: 1.25rem; border-top: 2.5px solid var(--line) }
.legend .missing::before { border-top-style: dashed }
.legend .private::before { border-top-style: dotted }

/* The host's form */
.room-form { max-width: 42rem }
.field-row { display: flex; flex-wrap: wrap; gap: 1rem }
.field-row > * { flex: 1 1 6rem }
.field-row > :first-child { flex: 3 1 15rem }
.activity-picker { --size: 2.25rem; display: grid; grid-template-columns: repeat(3, 1fr); gap: 0.5rem }
.activity-picker > small { grid-column: 1 / -1 }
.activity-picker label {
  position: relative;
  display: flex;
  flex-wrap: wrap;
  align-items: center;
  justify-content: center;
  gap: 0.25rem 0.6rem;
  padding: 0.6rem;
  border: 2px solid var(--border);
  border-radius: var(--radius);
  font-weight: 600;
}
.activity-picker input { position: absolute; inset: 0; width: 100%; height: 100%; margin: 0; opacity: 0 }
.activity-picker label:has(:checked) { border-color: var(--primary) }
.activity-picker label:has(:disabled) { opacity: 0.45 }
.activity-picker label:has(:focus-visible) { outline: 2px solid var(--ring); outline-offset: 2px }

/* Home */
.to-do { display: grid; gap: 0; padding-block: 0.35rem; list-style: none }
.to-do > li { display: flex; flex-wrap: wrap; align-items: center; gap: 0.5rem 0.8rem; margin: 0; padding-block: 0.7rem }
.to-do > li + li { border-top: 1px solid var(--border) }
.to-do > li > :nth-child(2) { flex: 1 1 13rem; min-width: 0; overflow-wrap: anywhere }
.to-do > li > :last-child { margin-inline-start: auto }
.to-do p { margin: 0 }
.mark { display: grid; place-items: center; flex: none; width: 2.25rem; aspect-ratio: 1; border-radius: 50%; background: var(--muted) }
.to-do:not(:has(li)) { display: none }
.paused .mark { background: color-mix(in oklab, var(--warning) 18%, transparent); color: var(--warning) }
.home-heading { margin-top: 2rem }
.cards.family, .cards.hosting { grid-template-columns: repeat(auto-fill, minmax(min(24rem, 100%), 1fr)) }

.child-card { display: flex; flex-direction: column; gap: 1rem }
.child-card > * { margin: 0 }
.child-card > .room-heading { --size: 3.5rem }
.child-card > .room-heading > button { margin-inline-start: auto; align-self: start }
.remove-child { margin-inline-end: auto; color: var(--destructive) }
.child-card > .child-links { min-height: 2.75rem; margin-top: auto; padding-top: 0.9rem; border-top: 1px solid var(--border) }
.child-links .seats:not(:has(*)) { display: none }

.agenda { --size: 2.25rem; display: grid; gap: 0.7rem; padding: 0; list-style: none }
.agenda > li { display: flex; align-items: center; gap: 0.7rem; margin: 0 }
.agenda > li > * { margin: 0 }
.agenda > li > div { display: grid; flex: 1; min-width: 0; line-height: 1.35; overflow-wrap: anywhere }
.agenda > .card { padding: 0.9rem }
.agenda a { color: inherit; font-weight: 600; text-decoration: none }
.agenda a:hover { text-decoration: underline }
.waits:not(:has(li)) { display: none }
.waits > li { align-items: start }
.waits > li > .activity-tile { background: none; outline: 1.5px dashed oklch(0.72 0.16 var(--activity) / 0.7); outline-offset: -1.5px }
.waits > li > div > p { margin: 0.3rem 0 0.5rem; font-size: 0.875rem }
.waits .row { --gap: 0.4rem }
