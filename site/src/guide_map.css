.map {
  --wire: 1.5px solid color-mix(in oklab, var(--muted-foreground) 50%, var(--card));
  --reach: 1.4rem;
  overflow-x: auto;
  padding: 1.25rem;
  border: 1px solid var(--border);
  border-radius: var(--radius);
  background: var(--card);
  line-height: 1.3;
}
.map, li { display: flex; align-items: center }
small { color: var(--muted-foreground); font-weight: 400 }

.question, .destination { display: grid; flex: none; width: 14rem; font-weight: 600 }
.question {
  gap: .15rem;
  padding: .55rem .75rem;
  border: var(--wire);
  border-radius: var(--radius);
  background: color-mix(in oklab, var(--wrong) var(--heat), var(--card));
  color: inherit;
  text-decoration: none;
}
.question:has(b) { border-color: var(--wrong) }
.question:hover { border-color: var(--primary-text) }
.question b { justify-self: start; padding: 0 .5rem; border-radius: 1rem; background: var(--wrong); color: var(--card); font-size: .8rem }
.destination { padding-left: .5rem }
.destination span { display: flex; align-items: center; gap: .25rem; color: var(--primary-text) }

/* A wire runs from a question to an upright, and from that to each of its answers. */
ul, li { position: relative; flex: none; margin: 0; padding: 0 0 0 var(--reach); list-style: none }
li { padding-block: .2rem }
ul::before, li::before { content: ""; position: absolute; top: 50%; left: 0; width: var(--reach); border-top: var(--wire) }
li::after { content: ""; position: absolute; inset: 0 auto 0 0; border-left: var(--wire) }
li:first-child::after { top: 50% }
li:last-child::after { bottom: 50% }
