.score { display: grid; gap: .25rem }
.score strong { color: var(--wrong); font-size: 1.4rem; line-height: 1 }
.harmless strong { color: var(--muted-foreground) }
.track { height: .5rem; overflow: hidden; border-radius: 1rem; background: var(--border) }
.bar { height: 100%; border-radius: inherit; background: var(--wrong) }
.turn b { font-weight: 550 }
.took { color: var(--wrong) }
.needed { color: var(--right) }
