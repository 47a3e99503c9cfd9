@import "stet/look";

/* The blue of a road sign, with the yellow of a school bus for anything that means a ride. */
@palette { color: #1f4e8c; gray: warm }

:root {
  --radius: 10px;
  --bus: #ffc629;
  --on-bus: #2b2100;
  --land: light-dark(#eef2e6, #1b221d);
  --road: light-dark(#b9bdb4, #566058);
  --route: light-dark(#2563c9, #6ea8ff);
  --limited: #ec8a12;
  --barred: #d92d20;
}

.logo {
  display: inline-grid;
  place-items: center;
  flex: none;
  width: 2rem;
  height: 2rem;
  border-radius: 8px;
  background: var(--bus);
  color: var(--on-bus);
}

.account { display: flex; align-items: center; gap: .5rem; color: inherit; line-height: 1.2; text-decoration: none }
.account small { display: block; color: var(--muted-foreground) }

/* A wide column, with a narrow one beside it where there's room. */
.beside { display: grid; grid-template-columns: minmax(0, 1fr); gap: 1.5rem; align-items: start; max-width: none }
@media (min-width: 60rem) { .beside { grid-template-columns: minmax(0, 1fr) 23rem } }

.badge.rides { background: var(--bus); color: var(--on-bus) }
.cards { display: grid; grid-template-columns: repeat(auto-fill, minmax(min(26rem, 100%), 1fr)); gap: 1rem }
.cards:empty { display: none }
.written { white-space: pre-line; overflow-wrap: anywhere }
.challenge { align-content: start }
.challenge > .link { justify-self: start; align-self: start }
.pasted { min-height: 9rem; max-height: 40vh }
.form-card { max-width: 30rem }
dialog.look { width: 44rem }
.look footer { display: flex; flex-wrap: wrap; justify-content: end; gap: .5rem }
.settings { --column-width: 24rem }
.settings > form { align-content: start }
footer > .start { margin-inline-end: auto }
label [role=combobox] { width: 100% }
.list select { width: auto }

/* Signing in */
.welcome {
  display: grid;
  grid-template-columns: repeat(auto-fit, minmax(min(20rem, 100%), 1fr));
  align-items: center;
  align-content: center;
  gap: 3rem;
  max-width: 62rem;
  min-height: 100dvh;
  margin-inline: auto;
  padding: 1.5rem;
}
.welcome h1 { font-size: clamp(2rem, 5vw, 3rem); line-height: 1.1 }
.wordmark { display: flex; align-items: center; gap: .6rem; font-weight: 600 }
.lead { font-size: 1.15rem; color: var(--muted-foreground) }
.how { display: grid; gap: .5rem; padding-inline-start: 1.25rem }
.sign-in { width: 100%; max-width: 24rem; margin-inline: auto }
.signed-out { visibility: hidden }
.sign-in-again { width: 26rem; border: 0; background: none; box-shadow: none }
.sign-in-again[open] { display: grid; gap: 1rem }
.sign-in-again > .row { order: -1 }
.sign-in-again::backdrop { background: var(--background) }
fieldset[name=code] { display: contents }

/* Placing a corner */
.placing { width: 100%; cursor: crosshair; background: var(--land); border-radius: var(--radius) }
.placed { fill: var(--route); stroke: var(--card); stroke-width: 4 }
.pair { display: grid; grid-template-columns: repeat(2, minmax(0, 1fr)); gap: 1rem }

/* Appeals and rulings */
.card-head { display: flex; align-items: start; justify-content: space-between; gap: .75rem }
.card-head .badge { flex: none }
.appeal > :last-child { margin-top: auto }
.excerpt { display: -webkit-box; -webkit-box-orient: vertical; -webkit-line-clamp: 2; overflow: hidden }
.on-foot { font-weight: 600 }
.ruling { margin: 0; padding: .1rem 0 .1rem .9rem; border-inline-start: 3px solid var(--primary); color: inherit }
.ruling p { margin: .2rem 0 }
.ruling.replaced { border-color: var(--border); color: var(--muted-foreground) }
.ruling-form { max-width: 46rem }
