.wrong { --line: var(--wrong) }
.right { --line: var(--right) }
.trail > .last-stop { color: var(--line); font-size: 1.1rem; font-weight: 700; line-height: 1.2 }
.trail > .last-stop::after { background: var(--line) }

/* The shared part of the line runs on into the fork. */
.trail.shared { margin-left: 1rem }
.trail.shared > li:last-child { padding-bottom: 1.1rem }
.trail.shared > li:last-child::before { content: "" }

.fork {
  position: relative;
  padding: .9rem 1rem;
  border: 2px solid var(--wrong);
  border-radius: var(--radius);
  background: color-mix(in oklab, var(--wrong) 8%, var(--card));
}
.fork .eyebrow { display: flex; align-items: center; gap: .4rem; margin-bottom: .2rem; color: var(--wrong) }
.fork h3 { margin: 0; font-family: var(--font-heading); font-size: 1.35rem }

.branches { display: grid; grid-template-columns: 1fr 1fr; gap: 1rem; padding: 1.25rem 0 0 1rem }
.branches > .trail { position: relative }
.branches > .trail::before { content: ""; position: absolute; top: -1.25rem; left: 5px; width: 2px; height: 2rem; background: var(--line) }
