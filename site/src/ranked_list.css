.ranking { padding: 0; overflow: hidden; border: 1px solid var(--border); border-radius: var(--radius); background: var(--card); list-style: none }
.ranking > li {
  position: relative;
  display: grid;
  grid-template-columns: 2rem minmax(0, 1fr);
  align-items: center;
  gap: .6rem 1rem;
  margin: 0;
  padding: .9rem 1.25rem;
}
.ranking > li + li { border-top: 1px solid var(--border) }
.ranking > li:has(a):hover { background: var(--muted) }
.rank { color: var(--muted-foreground); font-family: var(--font-heading); font-size: 1.6rem; text-align: center; white-space: nowrap }
.about { display: grid; gap: .25rem }
.wording { color: inherit; font-size: 1.1rem; font-weight: 600; text-decoration: none }
.about a::after { content: ""; position: absolute; inset: 0 }
.figures { grid-column: 2 }

@media (min-width: 45rem) {
  .ranking > li { grid-template-columns: 2rem minmax(0, 1fr) 16rem }
  .figures { grid-column: 3 }
}
