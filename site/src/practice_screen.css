.brief {
  display: grid;
  justify-items: start;
  gap: .35rem;
  padding: 1rem 1.25rem;
  border: 2px dashed color-mix(in oklab, var(--muted-foreground) 50%, var(--background));
  border-radius: var(--radius);
}
.brief p { margin: 0 }
.prompts a { flex: none }

/* It lines up with the walk below it. */
@media (min-width: 50rem) { .brief { box-sizing: border-box; width: 100%; max-width: 60rem; margin-inline: auto } }
