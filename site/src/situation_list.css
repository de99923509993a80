/* It's positioned so that it can be scrolled in a row that a link covers. */
.situations { position: relative; display: grid; gap: .5rem; max-height: 16rem; margin: .35rem 0 0; padding: 0; overflow-y: auto; list-style: none; white-space: normal }
li { margin: 0; padding-inline-start: .75rem; border-inline-start: 3px solid var(--border) }
small { display: block }
