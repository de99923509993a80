.service {
  display: grid;
  gap: .3rem;
  padding: 1.5rem;
  border-radius: var(--radius);
  background: var(--primary);
  color: var(--primary-foreground);
}
.service .eyebrow { color: inherit }
.service h2 { font-size: 1.7rem }
.contact { display: flex; align-items: center; gap: .4rem; margin: .5rem 0 0; font-weight: 550 }
.service > :not(.contact) { margin: 0 }
