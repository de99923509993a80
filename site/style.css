@import "stet/look";

/* Blue is for finding your way. Red and green are kept for wrong and right turns. */
@palette { color: #27548a; gray: warm }

:root {
  --radius: 10px;
  --font-size: 15px;
  --font-heading: Charter, "Iowan Old Style", Georgia, serif;
  --wrong: light-dark(#b23a1e, #ff9b80);
  --right: light-dark(#1c7046, #74d3a0);
}

h1 { font-size: 1.9rem }
main { overflow-wrap: anywhere }
.nowrap { flex-wrap: nowrap }
.nowrap > button { flex: none }
.wrapped { display: block; min-width: 7rem; overflow-wrap: anywhere; white-space: normal }
.lead { font-size: 1.15rem }
.short-form { max-width: 30rem }
.withdrawn, .awaited { max-height: 14rem; margin: 0; overflow-y: auto }
.remark { display: grid; gap: .2rem; max-width: none; margin-bottom: 1rem; padding: .8rem 1.25rem; border-radius: var(--radius); background: var(--muted); white-space: pre-wrap }
.remark > *, .stack > .remark { margin: 0 }
.pair { display: grid; gap: 1.5rem 2rem; align-items: start }
@media (min-width: 52rem) { .pair { grid-template-columns: minmax(0, 3fr) minmax(0, 2fr) } }
.eyebrow {
  color: var(--muted-foreground);
  font-size: .75rem;
  font-weight: 600;
  letter-spacing: .07em;
  text-transform: uppercase;
}

.brand { font-family: var(--font-heading) }
/* Between a phone and a wide screen, five or six links only fit on the bar if they're bare. */
@media (48rem < width < 72rem) {
  .shell > header:has(nav > :nth-child(5)) :is(.brand span, nav svg) { display: none }
}
.profile { display: flex; align-items: center; gap: .5rem; color: inherit; line-height: 1.2; text-decoration: none }
.profile small { display: block; color: var(--muted-foreground); text-transform: capitalize }

/* A path through the guide, drawn as stops on a line. */
.trail { --line: var(--primary-text); margin: 0; padding: 0; list-style: none }
.trail > li { position: relative; margin: 0; padding: 0 0 1.1rem 1.7rem; font-weight: 550 }
.trail > li::before { content: ""; position: absolute; top: .5rem; left: 5px; width: 2px; height: 100%; background: var(--line) }
.trail > li::after {
  content: "";
  position: absolute;
  top: .25rem;
  left: 0;
  box-sizing: border-box;
  width: 12px;
  height: 12px;
  border: 2px solid var(--line);
  border-radius: 50%;
  background: var(--background);
}
.trail > li:last-child { padding-bottom: 0 }
.trail > li:last-child::before { content: none }
.trail small { display: block; color: var(--muted-foreground); font-weight: 400 }

.welcome {
  display: grid;
  grid-template-columns: repeat(auto-fit, minmax(min(20rem, 100%), 1fr));
  place-content: center;
  align-items: center;
  gap: 3rem;
  max-width: 60rem;
  min-height: 100dvh;
  margin-inline: auto;
  padding: 1.5rem;
}
.welcome h1 { font-size: clamp(2rem, 6vw, 3.2rem); line-height: 1.1 }
.emblem { width: 3.5rem; height: 3.5rem; color: var(--primary-text) }

.sign-in { width: 100%; max-width: 24rem; margin-inline: auto }
.signed-out { visibility: hidden }
.sign-in-again { width: 26rem; border: 0; background: none; box-shadow: none }
.sign-in-again[open] { display: grid; gap: 1rem }
.sign-in-again > .row { order: -1 }
.sign-in-again::backdrop { background: var(--background) }
fieldset[name=code] { display: contents }
