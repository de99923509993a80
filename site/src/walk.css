.walk { display: grid; gap: 2.5rem 4rem; align-items: start }
.stage { outline: none }
.stage :global(h1) { font-size: clamp(1.7rem, 4vw, 2.4rem); line-height: 1.15 }
.stage hgroup { margin-bottom: .75rem }

/* Each answer is cut like the arm of a signpost. The shape is behind it, so its focus ring isn't cut too. */
.sign {
  position: relative;
  isolation: isolate;
  display: flex;
  align-items: center;
  justify-content: space-between;
  gap: 1rem;
  padding: 1.1rem 2.2rem 1.1rem 1.4rem;
  color: var(--foreground);
  font-size: 1.15rem;
  font-weight: 550;
  text-decoration: none;
}
.sign::before {
  content: "";
  position: absolute;
  inset: 0;
  z-index: -1;
  border-left: 5px solid var(--primary);
  background: color-mix(in oklab, var(--primary) 12%, var(--background));
  clip-path: polygon(0 0, calc(100% - 1.5rem) 0, 100% 50%, calc(100% - 1.5rem) 100%, 0 100%);
}
@media (hover: hover) {
  .sign:hover { color: var(--primary-foreground) }
  .sign:hover::before { background: var(--primary) }
}

aside { padding: 1.25rem; border-radius: var(--radius); background: var(--muted) }

@media (min-width: 50rem) {
  .walk { grid-template-columns: minmax(0, 38rem) 18rem; justify-content: center; padding-top: 2.5rem }
}
