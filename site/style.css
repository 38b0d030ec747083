@import "stet/look";

@palette { color: #6b4fd8; gray: warm }

:root {
  --radius: 0.7rem;
  --font-size: 0.9375rem;
  --font-heading: ui-rounded, "Nunito", "Varela Round", var(--font-sans);
}

.welcome .brand svg { color: var(--primary-text) }
.cards { display: grid; gap: 1rem; grid-template-columns: repeat(auto-fill, minmax(min(20rem, 100%), 1fr)) }
h1, h2, h3 { overflow-wrap: anywhere }

/* Signing in */
.sign-in { width: 100%; max-width: 24rem; margin-inline: auto }
.signed-out { visibility: hidden }
.sign-in-again { width: 26rem; border: 0; background: none; box-shadow: none }
.sign-in-again[open] { display: grid; gap: 1rem }
.sign-in-again > .row { order: -1 }
.sign-in-again::backdrop { background: var(--background) }
fieldset[name=code] { display: contents }
.password-form { max-width: 26rem }

.welcome {
  display: grid;
  grid-template-columns: repeat(auto-fit, minmax(min(22rem, 100%), 1fr));
  place-content: center;
  align-items: center;
  gap: 2rem 4rem;
  max-width: 62rem;
  min-height: 100dvh;
  margin-inline: auto;
  padding: 2rem 1.25rem;
}
.welcome h1 { font-size: clamp(2rem, 5vw, 3rem); line-height: 1.1 }
.welcome ol { display: grid; gap: 0.5rem; font-size: 1.1rem; color: var(--muted-foreground) }
.welcome .brand { display: flex; align-items: center; gap: 0.5rem; font-size: 1.2rem; font-weight: 700 }
.parade { --size: 3.25rem; display: flex; gap: 0.25rem; padding-block: 0.5rem }
.parade > :nth-child(even) { translate: 0 0.5rem }

/* Children */
.animal {
  display: inline-grid;
  place-items: center;
  flex: none;
  width: var(--size, 2.25rem);
  height: var(--size, 2.25rem);
  border-radius: 50%;
  background: oklch(0.76 0.15 var(--hue) / 0.32);
  font-size: calc(var(--size, 2.25rem) * 0.56);
  line-height: 1;
}
.child-card > header { --size: 3.5rem; flex-wrap: nowrap }

.animal-picker { --size: 2.75rem; display: grid; grid-template-columns: repeat(6, max-content); gap: 0.5rem }
.animal-picker label { position: relative; display: block; cursor: pointer }
.animal-picker input { position: absolute; inset: 0; width: 100%; height: 100%; margin: 0; opacity: 0; cursor: inherit }
.animal-picker :checked + .animal { box-shadow: 0 0 0 2px var(--card), 0 0 0 4px var(--primary) }
.animal-picker :focus-visible + .animal { outline: 2px solid var(--ring); outline-offset: 5px }

/* People */
.person-actions { --gap: 0.25rem; flex-wrap: nowrap; justify-content: end }

/* Approvals */
.child-label { padding-block: 0.2rem; display: flex; align-items: center; gap: 0.65rem; min-width: 0; line-height: 1.3 }
.child-label > div { display: grid; min-width: 0; overflow-wrap: anywhere }
.child-label small { color: var(--muted-foreground); font-weight: 400 }
.child-tabs { --size: 1.75rem }
.approval { display: flex; align-items: center; gap: 0.6rem }
.approval .success { font-weight: 600 }
@media (max-width: 40rem) { .approval { flex-direction: column; align-items: start; gap: 0.2rem } }

.switch {
  flex: none;
  width: 2.6rem;
  height: 1.5rem;
  min-height: 0;
  padding: 0.2rem;
  border-radius: 1rem;
  background: color-mix(in oklab, var(--muted-foreground) 60%, var(--background));
}
.switch::before {
  content: "";
  display: block;
  width: 1.1rem;
  height: 1.1rem;
  border-radius: 50%;
  background: white;
  transition: margin 0.15s;
}
.switch[aria-checked=true] { background: var(--primary) }
.switch[aria-checked=true]::before { margin-inline-start: 1.1rem }
