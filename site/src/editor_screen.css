.workbench { display: grid; gap: 1.5rem; align-items: start }
.draft-tree { max-height: 40vh; padding: .5rem; border: 1px solid var(--border); border-radius: var(--radius) }
.tree-line { overflow: hidden; text-overflow: ellipsis; white-space: nowrap }
.tree-line strong { font-weight: 600 }
.tree-service { color: var(--primary-text) }
.tree-service :global(svg) { display: inline; width: 1em; height: 1em; margin-inline-end: .2em; vertical-align: -.12em }

@media (min-width: 56rem) {
  .workbench { grid-template-columns: minmax(0, 1fr) minmax(0, 1fr) }
  .draft-tree { position: sticky; top: 5rem; max-height: 80vh }
}
